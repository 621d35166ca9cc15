import json
import keys
import random
import server/scenarios { Reply }
import ./cast {
  Caller, asli, ayaan, bile, cali, hodan, idil, roob, warsame, with_accounts, with_roob,
}
import ./scenes {
  added, line_up, new_person, new_poem, record, refusal_of, teach, test_keys, unlink,
}

with scenarios
with Keys, keys.KeyChecks = test_keys()

fn is_in_use(reply: Reply) -> Bool { refusal_of(reply) is some((403, "in_use")) }

test "a curator's recording stays under its names, even once it's withdrawn" {
  with_roob(() => {
    _ = added(record(hodan, roob, asli, ["a"]))
    for _ in 0..2 {
      expect is_in_use(ayaan.patch("/people/{asli}", `{"name":"Bile"}`))
      expect is_in_use(ayaan.patch("/poems/{roob}", `{"title":"Geel"}`))
      expect is_in_use(ayaan.patch("/poems/{roob}", `{"poet_id":null}`))

      // Renaming the poet would show it as another poet's too.
      expect is_in_use(ayaan.patch("/people/{warsame}", `{"name":"Cali"}`))
      expect hodan.post("/recordings/1/withdraw", "").status() == 204
    }
  })
}

test "once a recording is lined up, only a curator changes its reciter's name or its poet" {
  with_roob(() => {
    _ = added(record(ayaan, roob, asli, ["a"]))
    expect ayaan.patch("/people/{asli}", `{"name":"Asli Nuur"}`).status() == 204
    expect line_up(hodan, 1, `{"lines":[1]}`).status() == 204
    expect is_in_use(ayaan.patch("/people/{asli}", `{"name":"Bile","status":"deceased"}`))
    expect ayaan.get("/people/{asli}").body == `{"id":2,"name":"Asli Nuur","status":"living"}`
    expect ayaan.patch("/people/{asli}", `{"name":"Asli Nuur","status":"deceased"}`).status() == 204
    expect is_in_use(ayaan.patch("/poems/{roob}", json.object().put("poet_id", cali).finish()))
    expect ayaan.patch("/poems/{roob}", `{"title":"Roob","poet_id":1}`).status() == 204
    expect hodan.patch("/people/{asli}", `{"name":"Asli Cali"}`).status() == 204
    expect ayaan.get("/people/{asli}").body == `{"id":2,"name":"Asli Cali","status":"deceased"}`
  })
}

test "someone else's link holds both of its people and its poem, for as long as it stands" {
  with_roob(() => {
    expect teach(idil, roob, cali, bile).status() == 204
    expect is_in_use(ayaan.patch("/people/{bile}", `{"name":"Xasan"}`))
    expect is_in_use(ayaan.patch("/people/{cali}", `{"name":"Xasan"}`))
    expect is_in_use(ayaan.patch("/poems/{roob}", `{"title":"Geel"}`))
    expect ayaan.patch("/people/{asli}", `{"name":"Asli Nuur"}`).status() == 204
    expect unlink(idil, roob, bile).status() == 204
    expect ayaan.patch("/people/{cali}", `{"name":"Xasan"}`).status() == 204
  })
}

// With no poet, Roob doesn't put Warsame in use.
fn forget_the_poet() {
  expect ayaan.patch("/poems/{roob}", `{"poet_id":null}`).status() == 204
}

test "someone else's recording holds the teacher that it named, whatever becomes of the link" {
  with_roob(() => {
    forget_the_poet()
    expect teach(ayaan, roob, warsame, asli).status() == 204
    _ = added(record(idil, roob, asli, ["a"], teacher_id: warsame))
    expect is_in_use(ayaan.patch("/people/{warsame}", `{"name":"Faarax"}`))
    expect ayaan.patch("/people/{warsame}", `{"status":"unknown"}`).status() == 204

    expect unlink(ayaan, roob, asli).status() == 204
    expect ayaan.get("/poems/{roob}/people").json_at("people")
      == `[{"id":2,"name":"Asli","status":"living","teacher_id":null,"recording_ids":[1]}]`
    expect ayaan.get("/recordings/1").int_at("teacher_id") == warsame
    expect ayaan.get("/poems/{roob}/recordings").int_at("items.0.teacher_id") == warsame

    expect idil.post("/recordings/1/withdraw", "").status() == 204
    expect is_in_use(ayaan.patch("/people/{warsame}", `{"name":"Faarax"}`))
    expect hodan.patch("/people/{warsame}", `{"name":"Faarax"}`).status() == 204
  })
}

test "a contributor's own recording holds the teacher that it named once it's lined up" {
  with_roob(() => {
    forget_the_poet()
    _ = added(record(ayaan, roob, asli, ["a"], teacher_id: warsame))
    expect ayaan.patch("/people/{warsame}", `{"name":"Warsame Cali"}`).status() == 204
    expect line_up(hodan, 1, `{"lines":[1]}`).status() == 204
    expect is_in_use(ayaan.patch("/people/{warsame}", `{"name":"Faarax"}`))

    // Asli has a teacher by now, but this one doesn't name him.
    _ = added(record(ayaan, roob, asli, ["b"]))
    expect ayaan.get("/recordings/2").json_at("teacher_id") == "null"
    expect ayaan.get("/poems/{roob}/recordings").json_at("items.1.teacher_id") == "null"
  })
}

// ## Random requests
// This model has no notion of being in use. It works out the names that each piece of work is shown
// under, and refuses a contributor's correction just if that changes them for someone else's.

type Person { by: Caller, name: Text }
type Poem { by: Caller, title: Text, poet_id: Int? }

// `person_ids` has everyone whom the request named.
type Recording { by: Caller, poem_id: Int, person_ids: List<Int>, is_lined_up: Bool = false }

type Link { by: Caller, teacher_id: Int }

// Links are keyed by their poem and learner, and the rest by id.
type Archive {
  people: Map<Int, Person> = Map(),
  poems: Map<Int, Poem> = Map(),
  recordings: Map<Int, Recording> = Map(),
  links: Map<(Int, Int), Link> = Map(),
}

fn Archive.label(self, poem_id: Int, person_ids: [Int]) -> Text {
  poem = @poems[poem_id]
  poet = if poem.poet_id is some(id) { "{id}, {@people[id].name}" } else { "nobody" }
  "{poem.title} by {poet}: {person_ids.map(id => @people[id].name)}"
}

fn Archive.labels_on_others_work(self, by: Caller) -> List<Text> {
  var labels = List<Text>()
  for id, poem in @poems {
    if poem.by != by { labels.push(@label(id, [])) }
  }

  for _, one in @recordings {
    if one.by != by or one.is_lined_up { labels.push(@label(one.poem_id, one.person_ids)) }
  }

  for (poem_id, learner_id), link in @links {
    if link.by != by { labels.push(@label(poem_id, [learner_id, link.teacher_id])) }
  }

  labels
}

// Checks the reply to a correction of `owner`'s entry, and adopts `after` if that's allowed.
fn Archive.correct(edit self, by: Caller, owner: Caller, take after: Archive, reply: Reply) {
  if not by.is_curator() and by != owner {
    expect refusal_of(reply) is some((403, "not_yours"))
  } else if not by.is_curator() and after.labels_on_others_work(by) != @labels_on_others_work(by) {
    expect is_in_use(reply)
  } else if after.poems.any((id, poem) => poem.poet_id is some(poet) and @links.has((id, poet))) {
    expect reply.status() == 409 and reply.contains("A poet can't have a teacher")
  } else {
    expect reply.status() == 204
    self = after
  }
}

// A correction is drawn in proportion to its weight.
table Correction | weight: Size {
  rename         | 3
  retitle        | 1
  change_poet    | 1
}

const corrections = Correction.all.flat_map(kind => List.filled(kind.weight, kind))

// A third of the time, a name or a title is sent as it already stands.
fn Archive.correct_at_random(edit self, edit rng: random.Rng, by: Caller) {
  var after = copy self
  (id, poem_id) = (1 + rng.below(@people.size), 1 + rng.below(@poems.size))
  (kind, name) = (corrections[rng.below(corrections.size)], "Name {rng.below(3)}")
  if kind is :rename {
    after.people[id] = Person { by, name }
    reply = by.client().patch("/people/{id}", json.object().put("name", name).finish())
    @correct(by, @people[id].by, after, reply)
    expect by.client().get("/people/{id}").text_at("name") == @people[id].name
  } else {
    var poem = Poem { ..@poems[poem_id], by }
    if kind is :retitle {
      poem.title = name
    } else {
      poem.poet_id = if id == 1 { none } else { id }
    }

    after.poems[poem_id] = poem
    body = json.object().put("title", poem.title).put("poet_id", poem.poet_id).finish()
    @correct(by, @poems[poem_id].by, after, by.client().patch("/poems/{poem_id}", body))
    shown = by.client().get("/poems/{poem_id}")
    expect shown.text_at("title") == @poems[poem_id].title
    expect shown.json_at("poet_id") == json.encode(@poems[poem_id].poet_id)
  }
}

// A piece of work is drawn in proportion to its weight.
table Work | weight: Size {
  record   | 2
  line_up  | 2
  withdraw | 1
  link     | 1
  unlink   | 1
}

const works = Work.all.flat_map(kind => List.filled(kind.weight, kind))

// Adds some work or takes some away. main.tests checks which of these requests are refused.
fn Archive.work_at_random(edit self, edit rng: random.Rng) {
  (id, other_id) = (1 + rng.below(@people.size), 1 + rng.below(@people.size))
  poem_id = 1 + rng.below(@poems.size)
  by = if rng.below(2) == 0 { @poems[poem_id].by } else { Caller.all[rng.below(3)] }
  match works[rng.below(works.size)] {
    :record => {
      teacher_id: Int? = if rng.below(3) == 0 {
        none
      } else {
        @links.get((poem_id, id))?.teacher_id else other_id
      }

      reply = record(by.client(), poem_id, id, ["a"], teacher_id)
      if teacher_id is not none and reply.status() is 403 | 409 { return }
      var person_ids: List<Int> = [id]
      if teacher_id is some(named) {
        person_ids.push(named)
        _ = @links.get_or_insert((poem_id, id), Link { by, teacher_id: named })
      }

      @recordings[added(reply)] = Recording { by, poem_id, person_ids }
    }
    :line_up => {
      recording_id = rng.choice(@recordings.keys()) else return
      alignment = if id % 2 == 0 { `{"lines":[1]}` } else { `{"lines":[null],"left_out":[1]}` }
      if line_up(hodan, recording_id, alignment).status() == 204 {
        @recordings[recording_id].is_lined_up = true
      }
    }
    :withdraw => {
      recording_id = rng.choice(@recordings.keys()) else return
      expect hodan.post("/recordings/{recording_id}/withdraw", "").status() == 204
      @recordings[recording_id].is_lined_up = false
    }
    :link => if not @links.has((poem_id, id))
        and teach(by.client(), poem_id, other_id, id).status() == 204 {
      @links[(poem_id, id)] = Link { by, teacher_id: other_id }
    }
    :unlink => {
      key = rng.choice(@links.keys()) else return
      expect unlink(hodan, key.0, key.1).status() == 204
      _ = @links.swap_remove(key)
    }
  }
}

test "a contributor's correction is refused just if it would relabel someone else's work" {
  set_time_limit(120s)
  var rng = random.new(each(1..=6))
  with_accounts(() => {
    var archive = Archive {}
    for at in 0..6 {
      by = Caller.all[at % 2]
      archive.people[new_person(by.client(), "Name 0")] = Person { by, name: "Name 0" }
    }

    for (by, poet_id) in [(Caller.ayaan, 1), (Caller.idil, 2), (Caller.ayaan, 4)] {
      archive.poems[new_poem(by.client(), poet_id)] = Poem { by, title: "Roob", poet_id }
    }

    for _ in 0..16 {
      archive.work_at_random(edit rng)
      for _ in 0..12 {
        // A curator's correction takes an entry over for good, so those are rare.
        by = if rng.below(80) == 0 { Caller.hodan } else { Caller.all[rng.below(2)] }
        archive.correct_at_random(edit rng, by)
      }
    }
  })
}
