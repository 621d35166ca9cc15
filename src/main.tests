// Runs random edits on the server and on plain lists, and compares every reply. The expected
// reports come from the proved functions and a slow model of spelling, so this tests what the
// proofs leave out: saving and loading rows.
import json
import keys
import random
import server/scenarios
import server/test_db
import ./advice
import ./cast { Caller, group, hodan, ignore, with_accounts }
import ./lineage { Lineage, Member }
import ./matching { Habit }
import ./model
import ./people { Status }
import ./poems { Poem }
import ./readings { Reading, Spelled }
import ./report
import ./scenes { account, added, line_up, new_person, new_poem, record, teach, test_keys, unlink }

with scenarios
with Keys, keys.KeyChecks = test_keys()

const person_count = 7
const line_count = 3
const texts: List<Text> = ["kow", "Kow", "kow ", "k’ow", "k'ow", "K'ow!"]

type Link { teacher_id: Int, entered_by: Caller }

data Alignment is json.Json {
  lines: List<Int?> = [none, none],
  left_out: List<Int> = [],
  is_complete: Bool = false,
}

fn Alignment.named(self) -> List<Int> { @lines.filter_map(line => line) + @left_out }

type Recording {
  id: Int,
  reciter_id: Int,
  teacher_id: Int?,
  lines: List<Text>,
  entered_by: Caller,
  is_withdrawn: Bool = false,
  alignment: Alignment = Alignment {},
}

// Each of its edits returns the status that the server should give. Links are keyed by the learner.
type PlainPoem {
  id: Int,
  poet_id: Int,
  links: Map<Int, Link> = Map(),
  overruled: Set<(Int, Int)> = Set(),
  recordings: List<Recording> = [],
  ignore: List<Habit> = [],
  groups: Map<Int, List<List<Text>>> = Map(),
}

fn may_change(by: Caller, entered_by: Caller) -> Bool { by.is_curator() or by == entered_by }

fn PlainPoem.unlink(edit self, by: Caller, learner_id: Int) -> Int {
  link = @links.get(learner_id) else return 404
  if not may_change(by, link.entered_by) { return 403 }
  if by.is_curator() { @overruled.add((link.teacher_id, learner_id)) }
  _ = @links.swap_remove(learner_id)
  204
}

fn PlainPoem.descends_from(self, id: Int, ancestor_id: Int) -> Bool {
  id == ancestor_id
    or (@links.get(id) is some(link) and @descends_from(link.teacher_id, ancestor_id))
}

fn PlainPoem.link(edit self, by: Caller, teacher_id: Int, learner_id: Int) -> Int {
  if @links.get(learner_id) is some(known) {
    if known.teacher_id == teacher_id {
      if by.is_curator() { @links[learner_id].entered_by = by }
      return 204
    }

    if not may_change(by, known.entered_by) { return 403 }
  }

  if not by.is_curator() and @overruled.has((teacher_id, learner_id)) { return 403 }
  if learner_id == @poet_id or @descends_from(teacher_id, learner_id) { return 409 }
  _ = @unlink(by, learner_id)
  @links[learner_id] = Link { teacher_id, entered_by: by }
  204
}

// A recording may supply a teacher who wasn't known, and does nothing else to the links.
fn PlainPoem.link_by_recording(edit self, by: Caller, teacher_id: Int?, reciter_id: Int) -> Int {
  named = teacher_id else return 201
  if @links.get(reciter_id) is some(known) {
    return if known.teacher_id == named { 201 } else { 409 }
  }

  status = @link(by, named, reciter_id)
  if status == 204 { 201 } else { status }
}

fn Recording.withdraw(edit self, by: Caller) -> Int {
  if not may_change(by, @entered_by) { return 403 }
  (@is_withdrawn, @alignment) = (true, Alignment {})
  204
}

fn PlainPoem.line_up(edit self, at: Int, alignment: Alignment) -> Int {
  own = @recordings[at]
  if own.is_withdrawn { return 409 }
  if alignment.is_complete and alignment.lines.all(line => line is none) { return 400 }
  for other in @recordings {
    if other.id == own.id or other.reciter_id != own.reciter_id { continue }
    if alignment.is_complete and other.alignment.is_complete { return 409 }
    if alignment.named().any(line => other.alignment.named().has(line)) { return 409 }
  }

  @recordings[at].alignment = alignment
  204
}

// A recording speaks for the lines that it names. A complete one also speaks for those that someone
// else's names, and none of its own reciter's does.
fn PlainPoem.speaks_for(self, own: Recording, line: Int) -> Bool {
  naming = @recordings.filter(one => one.alignment.named().has(line))
  own.alignment.named().has(line)
    or (own.alignment.is_complete
      and not naming.is_empty()
      and naming.all(one => one.reciter_id != own.reciter_id))
}

fn PlainPoem.spelled(self, line: Int) -> List<Spelled> {
  @recordings.filter(one => @speaks_for(one, line)).map(one => {
    found = one.alignment.lines.find(line)
    Spelled {
      line,
      reciter_id: one.reciter_id,
      recording_id: one.id,
      position: found.map(place => place + 1),
      text: found.map(place => one.lines[place]),
    }
  })
}

fn PlainPoem.groups_of(self, line: Int) -> List<List<Text>> { @groups.get(line) else [] }

fn PlainPoem.groupable(self, line: Int) -> List<Text> {
  @spelled(line).filter_map(one => one.text) + @groups_of(line).flat_map(group => group)
}

fn PlainPoem.group(edit self, by: Caller, line: Int, same: List<List<Text>>) -> Int {
  if not by.is_curator() { return 403 }
  if not same.all(group => group.all(text => @groupable(line).has(text))) { return 409 }
  @groups[line] = same
  204
}

fn status_of(id: Int) -> Status { Status.all[id % 4 % 3] }

fn PlainPoem.lineage(self) -> Lineage {
  var members = List<Member>()
  for id in 1..=person_count {
    standing = @recordings.filter(one => one.reciter_id == id and not one.is_withdrawn)
    is_linked = @links.any((learner_id, link) => id == learner_id or id == link.teacher_id)
    if id != @poet_id and standing.is_empty() and not is_linked { continue }
    members.push(Member {
      id,
      name: "Person {id}",
      status: status_of(id),
      teacher_id: @links.get(id)?.teacher_id,
      recording_ids: standing.map(one => one.id),
    })
  }

  poem = Poem { id: @id, title: "Roob", poet_id: @poet_id, poet: "Person {@poet_id}" }
  lineage.arrange(poem, members) else panic("`link` refuses a circle")
}

fn PlainPoem.head_of(self, id: Int) -> Int {
  if @links.get(id) is some(link) { @head_of(link.teacher_id) } else { id }
}

data Untaught is json.Json { person: Member, lines: List<Int> }

// Tries each person against each line.
fn PlainPoem.missing_teachers(self) -> List<Untaught> {
  var found = List<Untaught>()
  for person in @lineage().members {
    var lines = List<Int>()
    for line in 1..=line_count {
      spelled = @spelled(line)
      same = model.compared(spelled, @ignore, @groups_of(line))
      heads = Set.of(same.map(one => @head_of(one.reciter_id)))
      wordings = Set.of(same.map(one => one.wording))
      if heads.size >= 2 and wordings.size >= 2 and heads.has(person.id) { lines.push(line) }
    }

    if person.id != @poet_id and not lines.is_empty() { found.push(Untaught { person, lines }) }
  }

  found.sorted_by(one => (-one.lines.size, one.person.id))
}

fn PlainPoem.check_replies(self) {
  (path, carriers) = ("/poems/{@id}", @lineage())
  expect hodan.get("{path}/people").json_at("people") == json.encode(carriers.members)

  expect hodan.get("{path}/spelling").json_at("ignore") == json.encode(@ignore)

  each_line = List.filled_by(line_count, at => @spelled(at + 1))
  var readings = List<Reading>()
  for at, spelled in each_line {
    readings.append(model.compared(spelled, @ignore, @groups_of(at + 1)))
  }

  var summaries = List<report.Summary>()
  for line in 1..=line_count {
    expect hodan.get("{path}/lines/{line}/spellings").json_at("same")
      == json.encode(@groups_of(line))
    (same, reply) = (readings.filter(one => one.line == line), hodan.get("{path}/lines/{line}"))
    if same.is_empty() {
      expect reply.status() == 404
    } else {
      expect reply.body == json.encode(report.in_full(carriers, line, same))
      summaries.push(report.summary(carriers, line, same))
    }
  }

  expect hodan.get("{path}/lines").json_at("items") == json.encode(summaries)
  asked = hodan.get("{path}/whom-to-ask")
  expect asked.body == json.encode(advice.whom_to_ask(carriers, readings))
  expect asked.json_at("missing_teachers") == json.encode(@missing_teachers())
}

// Puts a person's item together from the line's own reply, as a listener could by hand.
fn PlainPoem.looked_up(self, line_reply: Str, person_id: Int) -> Text {
  reply = json.parse(line_reply)
  person = reply.at("people").items().first_where(one => one.at("id").as_int() == person_id)
    else panic("a line's reply has all of the poem's people")
  said = person.at("line")
  basis = said.at("basis").text()
  var item = json.object().put("basis", basis).put("line", reply.at("line").int())
  if basis == "recorded" { item = item.put("text", said.at("text").text()) }
  if basis is "recorded" | "left_out" {
    item = item.put("recording_id", said.at("recording_id").int())
  } else if basis == "inferred" {
    numbers = said.at("possible_wordings").decode<List<Int>>()
    possible =
      numbers.map(number => reply.at("wordings").item(number - 1).at("text").decode<Text?>())
    item = if possible is [only] {
      item.put("likely_text", only)
    } else {
      item.put("possible_texts", possible)
    }

    var others = List<Text?>()
    for wording in reply.at("wordings").items() {
      heads = wording.at("sources").items().map(one => @head_of(one.at("reciter_id").int()))
      if heads.any(head => head != @head_of(person_id))
          and not numbers.has(wording.at("number").int()) {
        others.push(wording.at("text").decode<Text?>())
      }
    }

    if not others.is_empty() { item = item.put("other_chain_texts", others) }
  }

  item.finish()
}

fn PlainPoem.check_versions(self) {
  numbers = Set.of(@recordings.flat_map(one => one.alignment.named())).keys().sorted()
  line_replies = numbers.map(line => hodan.get("/poems/{@id}/lines/{line}").body)
  for id in 1..=person_count {
    reply = hodan.get("/poems/{@id}/people/{id}/version")
    if @lineage().members.any(member => member.id == id) {
      expect reply.int_at("person.id") == id and reply.text_at("person.name") == "Person {id}"
      expect reply.json_at("lines")
        == "[{line_replies.map(line => @looked_up(line, id)).join(",")}]"

      // Each of their recordings is either quoted or said to be waiting.
      quoted = json.parse(reply.body)
        .at("lines")
        .items()
        .filter(item => item.at("basis").as_text() == "recorded")
        .map(item => item.at("recording_id").int())
      standing = @recordings.filter(one => one.reciter_id == id and not one.is_withdrawn)
      expect reply.json_at("waiting_recording_ids")
        == json.encode(standing.map(one => one.id).filter(own => not quoted.has(own)))
    } else {
      expect reply.status() == 404
    }
  }
}

fn PlainPoem.check_recordings(self) {
  listed = hodan.get("/poems/{@id}/recordings")
  for at, one in @recordings {
    expect listed.json_at("items.{at}.teacher_id") == json.encode(one.teacher_id)
    expect hodan.get("/recordings/{one.id}/alignment").body == json.encode(one.alignment)
  }
}

// No reply says whose a link is.
fn PlainPoem.check_links(self) {
  saved = test_db.rows("""
    select poem_id, concat_ws(' ', learner_id, teacher_id, name)
    from teaching join account on id = entered_by order by learner_id
    """)
  expected = @links.map((id, link) => "{id} {link.teacher_id} {link.entered_by.name}")
  expect saved.filter(row => row[0] == "{@id}").filter_map(row => row[1]) == expected.sorted()
}

fn random_alignment(edit rng: random.Rng) -> Alignment {
  var order = List.filled_by(line_count, at => at + 1)
  rng.shuffle(edit order)
  lines: List<Int?> = [
    if rng.below(6) == 0 { none } else { order[0] },
    if rng.below(3) == 0 { none } else { order[1] },
  ]

  left_out = order.filter(line => not lines.has(line) and rng.below(3) == 0)
  Alignment { lines, left_out, is_complete: rng.below(2) == 0 }
}

fn PlainPoem.edit_at_random(edit self, edit rng: random.Rng) {
  by = Caller.all[rng.below(3)]
  (id, other_id) = (1 + rng.below(person_count), 1 + rng.below(person_count))
  kind = rng.below(12)
  if kind < 6 {
    // A link often repeats one that was taken away, or one that stands.
    (teacher_id, learner_id) = if kind == 0 {
      rng.choice(@overruled.keys()) else (other_id, id)
    } else if kind == 1 {
      rng.choice(@links.map((pupil_id, link) => (link.teacher_id, pupil_id))) else (other_id, id)
    } else {
      (other_id, id)
    }

    expect teach(by.client(), @id, teacher_id, learner_id).status()
      == @link(by, teacher_id, learner_id)
  } else if kind == 6 {
    expect unlink(by.client(), @id, id).status() == @unlink(by, id)
  } else if kind < 10 or @recordings.is_empty() {
    lines = List.filled_by(2, _ => texts[rng.below(texts.size)])
    teacher_id: Int? = match kind {
      7 => other_id
      8 => @links.get(id)?.teacher_id
      else => none
    }

    reply = record(by.client(), @id, id, lines, teacher_id)
    expect reply.status() == @link_by_recording(by, teacher_id, id)
    if reply.status() != 201 { return }
    recording_id = added(reply)
    @recordings.push(Recording {
      id: recording_id,
      reciter_id: id,
      teacher_id,
      lines,
      entered_by: by,
    })

    alignment = random_alignment(edit rng)
    expect line_up(hodan, recording_id, json.encode(alignment)).status()
      == @line_up(@recordings.size - 1, alignment)
  } else {
    at = rng.below(@recordings.size)
    recording_id = @recordings[at].id
    if kind == 10 {
      expect by.client().post("/recordings/{recording_id}/withdraw", "").status()
        == @recordings[at].withdraw(by)
    } else {
      alignment = random_alignment(edit rng)
      expect line_up(hodan, recording_id, json.encode(alignment)).status()
        == @line_up(at, alignment)
    }
  }
}

fn PlainPoem.respell_at_random(edit self, edit rng: random.Rng) {
  by = if rng.below(5) == 0 { Caller.ayaan } else { Caller.hodan }
  if rng.below(3) == 0 {
    ignore = model.random_habits(edit rng)
    expect by.client()
        .put("/poems/{@id}/spelling", json.object().put("ignore", ignore).finish())
        .status()
      == if by.is_curator() { 204 } else { 403 }
    if by.is_curator() { @ignore = ignore }
  } else {
    line = 1 + rng.below(line_count)
    same = model.random_groups(edit rng, if rng.below(4) == 0 { texts } else { @groupable(line) })
    body = json.object().put("same", same).finish()
    expect by.client().put("/poems/{@id}/lines/{line}/spellings", body).status()
      == @group(by, line, same)
  }
}

test "the server agrees with plain lists, on two poems that share their people" {
  set_time_limit(120s)
  var rng = random.new(each(1..=4))
  with_accounts(() => {
    for id in 1..=person_count { _ = new_person(hodan, "Person {id}", status_of(id).name) }
    var both = [1, 2].map(poet_id => PlainPoem { id: new_poem(hodan, poet_id), poet_id })
    for _ in 0..15 {
      for edit poem in both {
        for _ in 0..4 { poem.edit_at_random(edit rng) }
        for _ in 0..2 { poem.respell_at_random(edit rng) }
      }

      for poem in both {
        poem.check_versions()
        poem.check_recordings()
        poem.check_links()
        poem.check_replies()
      }
    }
  })
}
