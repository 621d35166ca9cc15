// Who is calling, and which rows they may reach. A statement takes each table from one of these
// functions, and those that allow a write ask for a caller who may make it.

import error
import json { Json }
import keys
import sql { Row }
import server/auth
import server/db { Tx }
import server/http { SignedIn, Staff }
import server/tables
import server/verbs { HasRole }

// ## Callers

// In order of rank, since the library knows a role by its number. Each may do all that those before
// it may.
pub type Role = listener | contributor | curator | admin
pub Role is Json
pub Role is Row

pub type Listener = SignedIn<Text>
pub type Contributor = HasRole<Text, 1>
pub type Curator = HasRole<Text, 2>

pub fn account_id(by: Contributor) -> Int {
  by.caller.id.to_int() else panic("sign_in only gives numeric ids")
}

fn is_curator(by: Contributor) -> Bool { by.caller.role >= Int(Role.curator) }

pub fn may_change_what_is_in_use(by: Contributor) -> Bool { is_curator(by) }

pub fn may_confirm_links(by: Contributor) -> Bool { is_curator(by) }

pub fn not_yours() -> error.Error {
  error.forbidden("Only a curator can change what someone else entered.", code: "not_yours")
}

// The migrations add this account, which is the first admin.
pub const first_admin_id = 1

data TokenOwner is Row { id: Int, role: Role }

// The first admin's token is a setting. Every other is stored, as its hash.
pub fn sign_in(request: http.SignInRequest, admin_token: keys.Key) -> auth.SignIn<Text> {
  proof = auth.verify_key("ADMIN_TOKEN", request.bearer(), admin_token) catch e {
    return auth.key_unavailable(e)
  }

  if proof is not none {
    return auth.by_proof_lookup(proof, _ => :found("{first_admin_id}", Int(Role.admin)))
  }

  auth.by_hash(request.bearer(), hash => {
    owner = Accounts.whole().find_by_token<TokenOwner>("token_hash", hash) else return :unknown
    :found("{owner.id}", Int(owner.role))
  })
}

// ## Tables

pub type Accounts {}

Accounts is tables.OfMember {
  name = "account"
  member_column = "id"
}

pub fn accounts_for_staff(staff: Staff<Text>) -> sql.Writable<Accounts, sql.Everyone> {
  Accounts.whole().for_staff(staff)
}

pub type People {}

People is tables.Shared { name = "person" }

pub fn people(_: Listener) -> sql.Rows<People> { People.rows().read_only() }

// A contributor may write what they entered themselves, and a curator anything. A row that a
// curator has corrected counts as theirs.
pub fn people_to_write(by: Contributor) -> sql.Writable<People, sql.Everyone> {
  People.rows().restrict_to("{is_curator(by)} or entered_by = {account_id(by)}")
}

pub type Poems {}

Poems is tables.Shared { name = "poem" }

pub fn poems(_: Listener) -> sql.Rows<Poems> { Poems.rows().read_only() }

pub fn poems_to_write(by: Contributor) -> sql.Writable<Poems, sql.Everyone> {
  Poems.rows().restrict_to("{is_curator(by)} or entered_by = {account_id(by)}")
}

pub type Teachings {}
Teachings is tables.Shared { name = "teaching" }

pub fn teachings(_: Listener) -> sql.Rows<Teachings> { Teachings.rows().read_only() }

pub fn teachings_to_write(by: Contributor) -> sql.Writable<Teachings, sql.Everyone> {
  Teachings.rows().restrict_to("{is_curator(by)} or entered_by = {account_id(by)}")
}

pub type OverruledTeachings {}
OverruledTeachings is tables.Shared { name = "overruled_teaching" }

// Remembers a link that the caller has taken away, if they're a curator.
pub fn overrule_if_curator(
  by: Contributor,
  edit tx: Tx,
  poem_id: Int,
  learner_id: Int,
  teacher_id: Int,
) {
  if not is_curator(by) { return }
  tx.execute("""
    insert into {OverruledTeachings.rows()} (poem_id, learner_id, teacher_id)
    values ({poem_id}, {learner_id}, {teacher_id}) on conflict do nothing
    """)
}

// The links that this caller may not enter, because a curator took them away.
pub fn barred_teachings(by: Contributor) -> sql.Rows<OverruledTeachings> {
  OverruledTeachings.rows().where("not {is_curator(by)}").read_only()
}

pub type Recordings {}
Recordings is tables.Shared { name = "recording" }

pub fn recordings(_: Listener) -> sql.Rows<Recordings> { Recordings.rows().read_only() }

pub fn recordings_to_write(by: Contributor) -> sql.Writable<Recordings, sql.Everyone> {
  Recordings.rows().restrict_to("{is_curator(by)} or entered_by = {account_id(by)}")
}

pub type RecordedLines {}
RecordedLines is tables.Shared { name = "recorded_line" }

pub fn recorded_lines(_: Listener) -> sql.Rows<RecordedLines> { RecordedLines.rows().read_only() }

// The database only lets these be added along with their recording.
pub fn recorded_lines_to_add(_: Contributor) -> sql.Writable<RecordedLines, sql.Everyone> {
  RecordedLines.rows()
}

pub type Readings {}
Readings is tables.Shared { name = "reading" }

pub fn readings(_: Listener) -> sql.Rows<Readings> { Readings.rows().read_only() }

pub fn readings_to_write(_: Curator) -> sql.Writable<Readings, sql.Everyone> { Readings.rows() }

pub type CompleteRecordings {}
CompleteRecordings is tables.Shared { name = "complete_recording" }

pub fn complete_recordings(_: Listener) -> sql.Rows<CompleteRecordings> {
  CompleteRecordings.rows().read_only()
}

pub fn complete_recordings_to_write(_: Curator) -> sql.Writable<CompleteRecordings, sql.Everyone> {
  CompleteRecordings.rows()
}

// This is the only change to an alignment that doesn't take a curator.
pub fn drop_alignment_if_withdrawn(edit tx: Tx, recording_id: Int) {
  withdrawn = Recordings.rows().where("recording.id = {recording_id} and recording.is_withdrawn")
  tx.execute(
    "delete from {Readings.rows()} where recording_id in (select recording.id from {withdrawn})"
  )
  tx.execute("""
    delete from {CompleteRecordings.rows()}
    where recording_id in (select recording.id from {withdrawn})
    """)
}

pub type Spellings {}
Spellings is tables.Shared { name = "spelling" }

pub fn spellings(_: Listener) -> sql.Rows<Spellings> { Spellings.rows().read_only() }

pub fn spellings_to_write(_: Curator) -> sql.Writable<Spellings, sql.Everyone> { Spellings.rows() }

pub type GroupedTexts {}
GroupedTexts is tables.Shared { name = "grouped_text" }

pub fn grouped_texts(_: Listener) -> sql.Rows<GroupedTexts> { GroupedTexts.rows().read_only() }

pub fn grouped_texts_to_write(_: Curator) -> sql.Writable<GroupedTexts, sql.Everyone> {
  GroupedTexts.rows()
}
