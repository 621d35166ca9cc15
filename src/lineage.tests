import keys
import server/scenarios
import ./cast { ayaan, unknown_id, with_accounts }
import ./scenes { added, new_person, new_poem, record, teach, test_keys }

with scenarios
with Keys, keys.KeyChecks = test_keys()

test "a poem's people are its poet, reciters and teachers, with teachers first" {
  with_accounts(() => {
    // These are added pupil first, unlike the cast, so that the order of ids isn't the tree's.
    (pupil, unrecorded) = (new_person(ayaan, "Pupil"), new_person(ayaan, "Unrecorded"))
    (poet, untaught) = (new_person(ayaan, "Poet"), new_person(ayaan, "Untaught"))
    withdrawn = new_person(ayaan, "Withdrawn")

    (poem, other) = (new_poem(ayaan, poet), new_poem(ayaan, withdrawn))
    expect ayaan.get("/poems/{poem}/people").int_at("people.size") == 1

    _ = teach(ayaan, poem, unrecorded, pupil)
    _ = teach(ayaan, poem, poet, unrecorded)
    _ = teach(ayaan, other, withdrawn, untaught)
    for reciter in [pupil, pupil, untaught, withdrawn] {
      _ = added(record(ayaan, poem, reciter, ["kow"]))
    }

    _ = added(record(ayaan, other, unrecorded, ["kow"]))
    _ = ayaan.post("/recordings/4/withdraw", "")

    shown = json.decode<List<Member>>(ayaan.get("/poems/{poem}/people").json_at("people"))
    expect shown.map(member => (member.name, member.teacher_id, member.recording_ids)) == [
      ("Poet", none, []),
      ("Untaught", none, [3]),
      ("Unrecorded", poet, []),
      ("Pupil", unrecorded, [1, 2]),
    ]
    expect ayaan.get("/poems/{unknown_id}/people").status() == 404
  })
}
