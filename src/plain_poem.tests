// A slow model of what the server stores about a poem, in plain lists. main.tests runs it beside
// the server.
import json
import ./cast { Caller }
import ./lineage { Lineage, Member }
import ./matching { Habit }
import ./model
import ./people { Status }
import ./poems { Poem }
import ./readings { Spelled }

// The statuses of people 1 to 7. Whom-to-ask has to pass over both kinds that aren't living, so
// each is here, and the living are commonest so that there's often someone to ask.
const statuses: List<Status> = [:deceased, :unknown, :living, :living, :deceased, :unknown, :living]

pub const person_count = statuses.size
pub const line_count = 3

pub fn status_of(id: Int) -> Status { statuses[id - 1] }

pub data Link { teacher_id: Int, entered_by: Caller }

pub data Alignment {
  lines: List<Int?> = [none, none],
  left_out: List<Int> = [],
  is_complete: Bool = false,
}

pub Alignment is json.Json

pub fn Alignment.named(self) -> List<Int> { @lines.filter_map(line => line) + @left_out }

pub data Recording {
  id: Int,
  reciter_id: Int,
  teacher_id: Int?,
  lines: List<Text>,
  entered_by: Caller,
  is_withdrawn: Bool = false,
  alignment: Alignment = Alignment {},
}

// Each of its edits returns the status that the server should give. Links are keyed by the learner.
pub data PlainPoem {
  id: Int,
  poet_id: Int,
  links: Map<Int, Link> = Map(),
  overruled: Set<(Int, Int)> = Set(),
  recordings: List<Recording> = [],
  ignore: List<Habit> = [],
  groups: Map<Int, List<List<Text>>> = Map(),
}

fn may_change(by: Caller, entered_by: Caller) -> Bool { by.is_curator() or by == entered_by }

pub fn PlainPoem.unlink(edit self, by: Caller, learner_id: Int) -> Int {
  link = @links.get(learner_id) else return 404
  if not may_change(by, link.entered_by) { return 403 }
  if by.is_curator() { @overruled.add((link.teacher_id, learner_id)) }
  _ = @links.swap_remove(learner_id)
  204
}

fn PlainPoem.descends_from(self, id: Int, ancestor_id: Int) -> Bool {
  id == ancestor_id
    or (@links.get(id) is some(link) and @descends_from(link.teacher_id, ancestor_id))
}

pub fn PlainPoem.link(edit self, by: Caller, teacher_id: Int, learner_id: Int) -> Int {
  if @links.get(learner_id) is some(known) {
    if known.teacher_id == teacher_id {
      if by.is_curator() { @links[learner_id].entered_by = by }
      return 204
    }

    if not may_change(by, known.entered_by) { return 403 }
  }

  if not by.is_curator() and @overruled.has((teacher_id, learner_id)) { return 403 }
  if learner_id == @poet_id or @descends_from(teacher_id, learner_id) { return 409 }
  _ = @unlink(by, learner_id)
  @links[learner_id] = Link { teacher_id, entered_by: by }
  204
}

// A recording may supply a teacher who wasn't known, and does nothing else to the links.
pub fn PlainPoem.link_by_recording(
  edit self,
  by: Caller,
  teacher_id: Int?,
  reciter_id: Int,
) -> Int {
  named = teacher_id else return 201
  if @links.get(reciter_id) is some(known) {
    return if known.teacher_id == named { 201 } else { 409 }
  }

  status = @link(by, named, reciter_id)
  if status == 204 { 201 } else { status }
}

pub fn Recording.withdraw(edit self, by: Caller) -> Int {
  if not may_change(by, @entered_by) { return 403 }
  (@is_withdrawn, @alignment) = (true, Alignment {})
  204
}

pub fn PlainPoem.line_up(edit self, at: Int, alignment: Alignment) -> Int {
  own = @recordings[at]
  if own.is_withdrawn { return 409 }
  if alignment.is_complete and alignment.lines.all(line => line is none) { return 400 }
  for other in @recordings {
    if other.id == own.id or other.reciter_id != own.reciter_id { continue }
    if alignment.is_complete and other.alignment.is_complete { return 409 }
    if alignment.named().any(line => other.alignment.named().has(line)) { return 409 }
  }

  @recordings[at].alignment = alignment
  204
}

// A recording speaks for the lines that it names. A complete one also speaks for those that someone
// else's names, and none of its own reciter's does.
fn PlainPoem.speaks_for(self, own: Recording, line: Int) -> Bool {
  naming = @recordings.filter(one => one.alignment.named().has(line))
  own.alignment.named().has(line)
    or (own.alignment.is_complete
      and not naming.is_empty()
      and naming.all(one => one.reciter_id != own.reciter_id))
}

pub fn PlainPoem.spelled(self, line: Int) -> List<Spelled> {
  @recordings.filter(one => @speaks_for(one, line)).map(one => {
    found = one.alignment.lines.find(line)
    Spelled {
      line,
      reciter_id: one.reciter_id,
      recording_id: one.id,
      position: found.map(place => place + 1),
      text: found.map(place => one.lines[place]),
    }
  })
}

pub fn PlainPoem.groups_of(self, line: Int) -> List<List<Text>> { @groups.get(line) else [] }

pub fn PlainPoem.groupable(self, line: Int) -> List<Text> {
  @spelled(line).filter_map(one => one.text) + @groups_of(line).flat_map(group => group)
}

pub fn PlainPoem.set_ignored(edit self, by: Caller, ignore: List<Habit>) -> Int {
  if not by.is_curator() { return 403 }
  @ignore = ignore
  204
}

pub fn PlainPoem.group(edit self, by: Caller, line: Int, same: List<List<Text>>) -> Int {
  if not by.is_curator() { return 403 }
  if not same.all(group => group.all(text => @groupable(line).has(text))) { return 409 }
  @groups[line] = same
  204
}

pub fn PlainPoem.lineage(self) -> Lineage {
  var members = List<Member>()
  for id in 1..=person_count {
    standing = @recordings.filter(one => one.reciter_id == id and not one.is_withdrawn)
    is_linked = @links.any((learner_id, link) => id == learner_id or id == link.teacher_id)
    if id != @poet_id and standing.is_empty() and not is_linked { continue }
    members.push(Member {
      id,
      name: "Person {id}",
      status: status_of(id),
      teacher_id: @links.get(id)?.teacher_id,
      recording_ids: standing.map(one => one.id),
    })
  }

  poem = Poem { id: @id, title: "Roob", poet_id: @poet_id, poet: "Person {@poet_id}" }
  lineage.arrange(poem, members) else panic("`link` refuses a circle")
}

pub fn PlainPoem.head_of(self, id: Int) -> Int {
  if @links.get(id) is some(link) { @head_of(link.teacher_id) } else { id }
}

pub data Untaught { person: Member, lines: List<Int> }
pub Untaught is json.Json

// Tries each person against each line.
pub fn PlainPoem.missing_teachers(self) -> List<Untaught> {
  var found = List<Untaught>()
  for person in @lineage().members {
    var lines = List<Int>()
    for line in 1..=line_count {
      spelled = @spelled(line)
      same = model.compared(spelled, @ignore, @groups_of(line))
      heads = Set.of(same.map(one => @head_of(one.reciter_id)))
      wordings = Set.of(same.map(one => one.wording))
      if heads.size >= 2 and wordings.size >= 2 and heads.has(person.id) { lines.push(line) }
    }

    if person.id != @poet_id and not lines.is_empty() { found.push(Untaught { person, lines }) }
  }

  found.sorted_by(one => (-one.lines.size, one.person.id))
}
