import json
import keys
import server/scenarios
import ./cast { asli, ayaan, bile, cali, hear, hodan, roob, warsame, with_roob }
import ./lineage { Member }
import ./scenes { added, line_up, record, teach, test_keys }

with scenarios
with Keys, keys.KeyChecks = test_keys()

data Listed is json.Json { person: Member, lines: List<Int> }

fn listed(poem_id: Int) -> List<(Text, List<Int>)> {
  reply = hodan.get("/poems/{poem_id}/whom-to-ask")
  json.decode<List<Listed>>(reply.json_at("missing_teachers"))
    .map(one => (one.person.name, one.lines))
}

test "the curator is told of a reciter who differs and has no known teacher" {
  with_roob(() => {
    _ = teach(ayaan, roob, warsame, asli)
    hear(asli, ["a", "b", "c"], `{"lines":[1,2,3]}`)
    hear(bile, ["x", "b"], `{"lines":[1,2],"left_out":[3]}`)
    expect hodan.get("/poems/{roob}/whom-to-ask").json_at("missing_teachers")
      == `[{"person":{"id":3,"name":"Bile","status":"living","teacher_id":null,`
        + `"recording_ids":[2]},"lines":[1,3]}]`

    _ = teach(ayaan, roob, warsame, bile)
    expect listed(roob).is_empty()
  })
}

test "with no poet, the head of each chain is listed, dead or alive, by most lines and then id" {
  with_roob(() => {
    poem = added(ayaan.post("/poems", `{"title":"Geel"}`))
    _ = teach(ayaan, poem, warsame, asli)
    _ = line_up(hodan, added(record(ayaan, poem, asli, ["a", "b"])), `{"lines":[1,2]}`)
    _ = line_up(hodan, added(record(ayaan, poem, bile, ["x"])), `{"lines":[1]}`)
    _ = line_up(hodan, added(record(ayaan, poem, cali, ["a", "y"])), `{"lines":[1,2]}`)
    expect listed(poem) == [("Warsame", [1, 2]), ("Cali", [1, 2]), ("Bile", [1])]

    reply = hodan.get("/poems/{poem}/whom-to-ask")
    expect reply.json_at("ask") == "[]" and reply.json_at("nobody_to_ask") == "[]"
  })
}
