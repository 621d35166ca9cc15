import json
import keys
import server/scenarios { TestClient }
import ./lineage { Member }
import ./scenes { added, hear, line_up, record, roob, teach, test_keys, with_server }

with scenarios
with Keys, keys.KeyChecks = test_keys()

data Listed is json.Json { person: Member, lines: List<Int> }

fn listed(curator: TestClient, poem_id: Int) -> List<(Text, List<Int>)> {
  reply = curator.get("/poems/{poem_id}/whom-to-ask")
  json.decode<List<Listed>>(reply.json_at("missing_teachers"))
    .map(one => (one.person.name, one.lines))
}

test "the curator is told of a reciter who differs and has no known teacher" {
  with_server(() => {
    (ayaan, _, hodan) = roob()
    _ = teach(ayaan, 1, 1, 2)
    hear(hodan, 2, ["a", "b", "c"], `{"lines":[1,2,3]}`)
    hear(hodan, 3, ["x", "b"], `{"lines":[1,2],"left_out":[3]}`)
    expect hodan.get("/poems/1/whom-to-ask").json_at("missing_teachers")
      == `[{"person":{"id":3,"name":"Bile","status":"living","teacher_id":null,`
        + `"recording_ids":[2]},"lines":[1,3]}]`

    _ = teach(ayaan, 1, 1, 3)
    expect listed(hodan, 1).is_empty()
  })
}

test "with no poet, the head of each chain is listed, dead or alive, by most lines and then id" {
  with_server(() => {
    (ayaan, _, hodan) = roob()
    poem = added(ayaan.post("/poems", `{"title":"Geel"}`))
    _ = teach(ayaan, poem, 1, 2)
    _ = line_up(hodan, added(record(ayaan, poem, 2, ["a", "b"])), `{"lines":[1,2]}`)
    _ = line_up(hodan, added(record(ayaan, poem, 3, ["x"])), `{"lines":[1]}`)
    _ = line_up(hodan, added(record(ayaan, poem, 4, ["a", "y"])), `{"lines":[1,2]}`)
    expect listed(hodan, poem) == [("Warsame", [1, 2]), ("Cali", [1, 2]), ("Bile", [1])]

    reply = hodan.get("/poems/{poem}/whom-to-ask")
    expect reply.json_at("ask") == "[]" and reply.json_at("nobody_to_ask") == "[]"
  })
}
