// The tables. Where the database can keep a rule, it does, so that no route can forget it.
import server/db
import server/idempotency_sql

pub type Migrations {}

// At startup the server runs any of these that it hasn't run before. To change a table, add a step
// at the end, and never edit one that has run.
pub Migrations is db.Schema {
  steps = [
    // Another app has another id, so neither starts on the other's database.
    db.app_id("c734b8f183358598"),
    idempotency_sql.create_table,
    db.step(
      "create_account",
      """
        create table account (
          id bigserial primary key,
          name text not null,
          role text not null,
          token_hash bytea unique);
        insert into account (name, role) values ('admin', 'admin')
        """,
    ),
    db.step(
      "create_person",
      """
        create table person (
          id bigserial primary key,
          name text not null,
          status text not null check (status in ('living', 'deceased', 'unknown')),
          entered_by bigint not null references account)
        """,
    ),
    db.step(
      "create_poem",
      """
        create table poem (
          id bigserial primary key,
          title text not null,
          poet_id bigint references person,
          entered_by bigint not null references account)
        """,
    ),
  ]
}
