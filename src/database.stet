// The tables. Where the database can keep a rule, it does, so that no route can forget it.
import server/db
import server/db_rules
import server/idempotency_sql

pub type Migrations {}

// At startup the server runs any of these that it hasn't run before. To change a table, add a step
// at the end, and never edit one that has run.
pub Migrations is db.Schema {
  steps = [
    // Another app has another id, so neither starts on the other's database.
    db.app_id("c734b8f183358598"),
    idempotency_sql.create_table,
    db.step(
      "create_account",
      """
        create table account (
          id bigserial primary key,
          name text not null,
          role text not null,
          token_hash bytea unique);
        insert into account (name, role) values ('admin', 'admin')
        """,
    ),
    db.step(
      "create_person",
      """
        create table person (
          id bigserial primary key,
          name text not null,
          status text not null check (status in ('living', 'deceased', 'unknown')),
          entered_by bigint not null references account)
        """,
    ),
    db.step(
      "create_poem",
      """
        create table poem (
          id bigserial primary key,
          title text not null,
          poet_id bigint references person,
          entered_by bigint not null references account)
        """,
    ),
    db.step(
      "create_teaching",
      """
        create table teaching (
          poem_id bigint not null references poem,
          learner_id bigint not null references person,
          teacher_id bigint not null references person,
          entered_by bigint not null references account,
          primary key (poem_id, learner_id))
        """,
    ),
    // `union` drops repeats, so the walk ends even if it goes round.
    db_rules.on_insert(
      "nobody_teaches_themselves",
      "teaching",
      """
        new.learner_id not in (
          with recursive above (id) as (
            select new.teacher_id
            union
            select link.teacher_id from teaching link join above on link.learner_id = above.id
            where link.poem_id = new.poem_id)
          select above.id from above)
        """,
      message: "Nobody can be among their own teachers for a poem.",
    ),
    // A link is changed by replacing it, so that the rule above sees it.
    db_rules.on_update("teaching_is_replaced", "teaching", "false"),
    db_rules.always(
      "poet_has_no_teacher",
      "poem",
      "not exists (select 1 from teaching where poem_id = poem.id and learner_id = poem.poet_id)",
      message: "A poet can't have a teacher for their own poem.",
    ),
    db_rules.always(
      "teaching_quota",
      "poem",
      "(select count(*) from teaching where poem_id = poem.id) <= 500",
      message: "A poem can have at most 500 people with a teacher.",
    ),
    db.step(
      "create_recording",
      """
        create table recording (
          id bigserial primary key,
          poem_id bigint not null references poem,
          reciter_id bigint not null references person,
          note text not null,
          line_count integer not null,
          entered_by bigint not null references account,
          entered_at timestamptz not null default now(),
          is_withdrawn boolean not null default false,
          unique (poem_id, id, reciter_id));
        create table recorded_line (
          recording_id bigint not null references recording,
          position integer not null,
          text text not null,
          primary key (recording_id, position))
        """,
    ),
    db_rules.on_update("line_is_never_edited", "recorded_line", "false"),
    db_rules.on_delete("line_is_never_deleted", "recorded_line", "false"),
    db_rules.on_insert(
      "line_is_never_added_later",
      "recorded_line",
      """
        new.position between 1
          and (select recording.line_count from recording where recording.id = new.recording_id)
        """,
    ),
    db_rules.on_update(
      "recording_is_only_withdrawn",
      "recording",
      """
        new.is_withdrawn
          and (new.poem_id, new.reciter_id, new.note, new.line_count, new.entered_by, new.entered_at)
            = (old.poem_id, old.reciter_id, old.note, old.line_count, old.entered_by, old.entered_at)
        """,
    ),
    db_rules.always(
      "recording_quota",
      "poem",
      "(select count(*) from recording where poem_id = poem.id and not is_withdrawn) <= 200",
      message: "A poem can have at most 200 recordings that aren't withdrawn.",
    ),
    // A reading says how a reciter has one of the poem's lines. It holds no words, and only points
    // to a line of their own recording. Its position is null if they leave the line out.
    db.step(
      "create_reading",
      """
        create table reading (
          poem_id bigint not null,
          line integer not null,
          reciter_id bigint not null,
          recording_id bigint not null,
          position integer,
          primary key (poem_id, line, reciter_id),
          unique (recording_id, position),
          foreign key (poem_id, recording_id, reciter_id)
            references recording (poem_id, id, reciter_id),
          foreign key (recording_id, position) references recorded_line)
        """,
    ),
    db_rules.always(
      "withdrawn_is_not_evidence",
      "recording",
      "not is_withdrawn or not exists (select 1 from reading where recording_id = recording.id)",
    ),
    db_rules.always(
      "line_quota",
      "poem",
      "(select count(distinct line) from reading where poem_id = poem.id) <= 500",
      message: "A poem can have at most 500 lines.",
    ),
    // A deleted link leaves no row to count as the curator's, so it's remembered here.
    db.step(
      "create_overruled_teaching",
      """
        create table overruled_teaching (
          poem_id bigint not null references poem,
          learner_id bigint not null references person,
          teacher_id bigint not null references person,
          primary key (poem_id, learner_id, teacher_id))
        """,
    ),
    db_rules.on_insert(
      "only_a_curator_restores_a_link",
      "teaching",
      """
        not exists (
            select 1 from overruled_teaching gone
            where gone.poem_id = new.poem_id and gone.learner_id = new.learner_id
              and gone.teacher_id = new.teacher_id)
          or exists (
            select 1 from account
            where account.id = new.entered_by and account.role in ('curator', 'admin'))
        """,
    ),
    // The first admin's token is a setting, and a stored one would outlast a change of that.
    db.step(
      "first_admin_has_no_stored_token",
      """
        update account set token_hash = null where id = 1;
        alter table account add constraint first_admin_has_no_stored_token
          check (id <> 1 or token_hash is null)
        """,
    ),
    // These find what names a person.
    db.step(
      "index_by_person",
      """
        create index recording_by_reciter on recording (reciter_id);
        create index teaching_by_learner on teaching (learner_id);
        create index teaching_by_teacher on teaching (teacher_id);
        create index poem_by_poet on poem (poet_id)
        """,
    ),
    // A correction sets `entered_by` to whoever made it. in_use.stet gives the routes' refusals.
    db_rules.on_update(
      "person_in_use_keeps_their_name",
      "person",
      """
        new.name = old.name
          or exists (
            select 1 from account
            where account.id = new.entered_by and account.role in ('curator', 'admin'))
          or not (
            exists (
              select 1 from recording
              where reciter_id = old.id and (entered_by <> old.entered_by
                or exists (select 1 from reading where recording_id = recording.id)))
            or exists (
              select 1 from teaching where learner_id = old.id and entered_by <> old.entered_by)
            or exists (
              select 1 from teaching where teacher_id = old.id and entered_by <> old.entered_by)
            or exists (
              select 1 from poem
              where poet_id = old.id and (entered_by <> old.entered_by
                or exists (
                  select 1 from recording where poem_id = poem.id and entered_by <> old.entered_by)
                or exists (
                  select 1 from teaching where poem_id = poem.id and entered_by <> old.entered_by)
                or exists (select 1 from reading where poem_id = poem.id))))
        """,
    ),
    db_rules.on_update(
      "poem_in_use_keeps_title_and_poet",
      "poem",
      """
        (new.title, new.poet_id) is not distinct from (old.title, old.poet_id)
          or exists (
            select 1 from account
            where account.id = new.entered_by and account.role in ('curator', 'admin'))
          or not (
            exists (select 1 from recording where poem_id = old.id and entered_by <> old.entered_by)
            or exists (
              select 1 from teaching where poem_id = old.id and entered_by <> old.entered_by)
            or exists (select 1 from reading where poem_id = old.id))
        """,
    ),
    // A poem that has no row here ignores nothing.
    db.step(
      "create_spelling",
      """
        create table spelling (
          poem_id bigint primary key references poem,
          ignored text[] not null
            check (ignored <@ array['case', 'apostrophes', 'punctuation', 'spaces']))
        """,
    ),
    // A text in one of a line's groups of spellings. Like a reading it holds no words, and points
    // to a recorded line, which outlasts a withdrawal. `place` counts through all of the line's
    // groups.
    db.step(
      "create_grouped_text",
      """
        create table grouped_text (
          poem_id bigint not null references poem,
          line integer not null,
          place integer not null,
          group_number integer not null,
          recording_id bigint not null,
          position integer not null,
          primary key (poem_id, line, place),
          foreign key (recording_id, position) references recorded_line)
        """,
    ),
    // The lines that such a recording lacks aren't stored, but follow from the poem's readings.
    db.step(
      "create_complete_recording",
      """
        create table complete_recording (
          poem_id bigint not null,
          reciter_id bigint not null,
          recording_id bigint not null unique,
          primary key (poem_id, reciter_id),
          foreign key (poem_id, recording_id, reciter_id)
            references recording (poem_id, id, reciter_id))
        """,
    ),
    // A withdrawn recording has no readings, so this also keeps it from being complete.
    db_rules.always(
      "complete_recording_places_a_line",
      "complete_recording",
      """
        exists (
          select 1 from reading
          where recording_id = complete_recording.recording_id and position is not null)
        """,
    ),
    // An omission's place in the `left_out` that was sent. Older ones have none.
    db.step("add_reading_place", "alter table reading add column place integer"),
    // The teacher that a recording was sent with. The tree only follows `teaching`.
    db.step(
      "add_recording_teacher",
      """
        alter table recording add column teacher_id bigint references person;
        create index recording_by_teacher on recording (teacher_id)
        """,
    ),
    db_rules.on_update(
      "recording_keeps_its_teacher",
      "recording",
      "new.teacher_id is not distinct from old.teacher_id",
    ),
    // This adds to person_in_use_keeps_their_name.
    db_rules.on_update(
      "named_teacher_keeps_their_name",
      "person",
      """
        new.name = old.name
          or exists (
            select 1 from account
            where account.id = new.entered_by and account.role in ('curator', 'admin'))
          or not exists (
            select 1 from recording
            where teacher_id = old.id and (entered_by <> old.entered_by
              or exists (select 1 from reading where recording_id = recording.id)))
        """,
    ),
  ]
}
