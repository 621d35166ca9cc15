import keys
import server/scenarios
import ./scenes { account, added, new_person, new_poem, record, teach, test_keys, with_server }

with scenarios
with Keys, keys.KeyChecks = test_keys()

test "a poem's people are its poet, reciters and teachers, with teachers first" {
  with_server(() => {
    ayaan = account("ayaan", "contributor")
    for name in ["Pupil", "Unrecorded", "Poet", "Untaught", "Withdrawn"] {
      _ = new_person(ayaan, name)
    }

    (poem, other) = (new_poem(ayaan, 3), new_poem(ayaan, 5))
    expect ayaan.get("/poems/{poem}/people").int_at("people.size") == 1

    _ = teach(ayaan, poem, 2, 1)
    _ = teach(ayaan, poem, 3, 2)
    _ = teach(ayaan, other, 5, 4)
    for reciter in [1, 1, 4, 5] { _ = added(record(ayaan, poem, reciter, ["kow"])) }
    _ = added(record(ayaan, other, 2, ["kow"]))
    _ = ayaan.post("/recordings/4/withdraw", "")

    shown = json.decode<List<Member>>(ayaan.get("/poems/{poem}/people").json_at("people"))
    expect shown.map(member => (member.name, member.teacher_id, member.recording_ids))
      == [("Poet", none, []), ("Untaught", none, [3]), ("Unrecorded", 3, []), ("Pupil", 2, [1, 2])]
    expect ayaan.get("/poems/9/people").status() == 404
  })
}
