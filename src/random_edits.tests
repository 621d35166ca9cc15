// Makes each random edit on both the server and the model in plain_poem.tests, and expects the same
// status from them.
import json
import random
import ./cast { Caller, hodan }
import ./model
import ./plain_poem { Alignment, PlainPoem, Recording, line_count, person_count }
import ./scenes { added, line_up, record, teach, unlink }

// Which of these are one wording depends on what the poem ignores.
const texts: List<Text> = ["kow", "Kow", "kow ", "k’ow", "k'ow", "K'ow!"]

// An edit is drawn in proportion to its weight.
table Edit                | weight: Size {
  restore_a_barred_link   | 1
  repeat_a_link           | 1
  link_anyone             | 4
  unlink                  | 1
  record_with_any_teacher | 1
  record_with_own_teacher | 1
  record_with_no_teacher  | 1
  withdraw                | 1
  line_up_again           | 1
}

const edits = Edit.all.flat_map(kind => List.filled(kind.weight, kind))

pub fn edit_at_random(edit plain: PlainPoem, edit rng: random.Rng) {
  by = Caller.all[rng.below(Caller.all.size)]
  (id, other_id) = (1 + rng.below(person_count), 1 + rng.below(person_count))
  var kind = edits[rng.below(edits.size)]
  if plain.recordings.is_empty() and kind is :withdraw | :line_up_again {
    kind = :record_with_no_teacher
  }

  match kind {
    :restore_a_barred_link => {
      (teacher_id, learner_id) = rng.choice(plain.overruled.keys()) else (other_id, id)
      try_link(edit plain, by, teacher_id, learner_id)
    }
    :repeat_a_link => {
      standing = plain.links.map((pupil_id, link) => (link.teacher_id, pupil_id))
      (teacher_id, learner_id) = rng.choice(standing) else (other_id, id)
      try_link(edit plain, by, teacher_id, learner_id)
    }
    :link_anyone => try_link(edit plain, by, other_id, id)
    :unlink => expect unlink(by.client(), plain.id, id).status() == plain.unlink(by, id)
    :record_with_any_teacher => try_record(edit plain, edit rng, by, id, other_id)
    :record_with_own_teacher =>
      try_record(edit plain, edit rng, by, id, plain.links.get(id)?.teacher_id)
    :record_with_no_teacher => try_record(edit plain, edit rng, by, id, none)
    :withdraw => {
      edit chosen = plain.recordings[rng.below(plain.recordings.size)]
      reply = by.client().post("/recordings/{chosen.id}/withdraw", "")
      expect reply.status() == chosen.withdraw(by)
    }
    :line_up_again => {
      at = rng.below(plain.recordings.size)
      try_line_up(edit plain, edit rng, at)
    }
  }
}

fn try_link(edit plain: PlainPoem, by: Caller, teacher_id: Int, learner_id: Int) {
  reply = teach(by.client(), plain.id, teacher_id, learner_id)
  expect reply.status() == plain.link(by, teacher_id, learner_id)
}

// If the recording is accepted, this tries to line it up too.
fn try_record(
  edit plain: PlainPoem,
  edit rng: random.Rng,
  by: Caller,
  reciter_id: Int,
  teacher_id: Int?,
) {
  lines = List.filled_by(2, _ => texts[rng.below(texts.size)])
  reply = record(by.client(), plain.id, reciter_id, lines, teacher_id)
  expect reply.status() == plain.link_by_recording(by, teacher_id, reciter_id)
  if reply.status() != 201 { return }

  id = added(reply)
  plain.recordings.push(Recording { id, reciter_id, teacher_id, lines, entered_by: by })
  try_line_up(edit plain, edit rng, plain.recordings.size - 1)
}

fn try_line_up(edit plain: PlainPoem, edit rng: random.Rng, at: Int) {
  alignment = random_alignment(edit rng)
  reply = line_up(hodan, plain.recordings[at].id, json.encode(alignment))
  expect reply.status() == plain.line_up(at, alignment)
}

fn random_alignment(edit rng: random.Rng) -> Alignment {
  var order = List.filled_by(line_count, at => at + 1)
  rng.shuffle(edit order)
  lines: List<Int?> = [
    if rng.below(6) == 0 { none } else { order[0] },
    if rng.below(3) == 0 { none } else { order[1] },
  ]

  left_out = order.filter(line => not lines.has(line) and rng.below(3) == 0)
  Alignment { lines, left_out, is_complete: rng.below(2) == 0 }
}

pub fn respell_at_random(edit plain: PlainPoem, edit rng: random.Rng) {
  by = if rng.below(5) == 0 { Caller.ayaan } else { Caller.hodan }
  if rng.below(3) == 0 {
    ignore = model.random_habits(edit rng)
    body = json.object().put("ignore", ignore).finish()
    reply = by.client().put("/poems/{plain.id}/spelling", body)
    expect reply.status() == plain.set_ignored(by, ignore)
  } else {
    line = 1 + rng.below(line_count)
    choices = if rng.below(4) == 0 { texts } else { plain.groupable(line) }
    same = model.random_groups(edit rng, choices)
    body = json.object().put("same", same).finish()
    reply = by.client().put("/poems/{plain.id}/lines/{line}/spellings", body)
    expect reply.status() == plain.group(by, line, same)
  }
}
