// Poets, teachers and reciters. They needn't have an account or a recording.
import json { Json }
import sql { Row }
import server/db { Tx }
import server/http { Created }
import server/row
import server/verbs { Verbs }
import ./access { Contributor }
import ./wire { Added, Name }

pub fn add_routes(edit router: http.Router<Text>) { router.change("POST /people", add_person) }

pub type Status = living | deceased | unknown
pub Status is Json
pub Status is Row

data Details is Json { name: Name, status: Status = :unknown }

fn add_person(by: Contributor, edit tx: Tx, new: Details) -> Created<Added> {
  Created(row.required(tx.execute_one<Added>("""
    insert into {access.people_to_write(by)} (name, status, added_by)
    values ({new.name}, {new.status}, {access.account_id(by)}) returning id
    """)))
}
