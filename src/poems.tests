import keys
import server/scenarios
import ./scenes { account, added, new_person, new_poem, test_keys, with_server }

with scenarios
with Keys, keys.KeyChecks = test_keys()

test "a poem is shown with its poet, who may be unknown" {
  with_server(() => {
    ayaan = account("ayaan", "contributor")
    id = new_poem(ayaan, new_person(ayaan, "Cali"))
    expect ayaan.get("/poems/{id}").body == `{"id":1,"title":"Roob","poet_id":1,"poet":"Cali"}`
    _ = added(ayaan.post("/poems", `{"title":"Geel"}`))
    expect ayaan.get("/poems").json_at("items.1")
      == `{"id":2,"title":"Geel","poet_id":null,"poet":null}`
    expect ayaan.post("/poems", `{"title":"Geel","poet_id":9}`).text_at("field") == "poet_id"
    expect ayaan.get("/poems/9").status() == 404
  })
}

test "a poem is corrected by whoever entered it, or by a curator" {
  with_server(() => {
    (ayaan, bile) = (account("ayaan", "contributor"), account("bile", "contributor"))
    path = "/poems/{new_poem(ayaan, new_person(ayaan, "Cali"))}"
    expect bile.patch(path, `{"poet_id":null}`).status() == 403
    expect ayaan.patch(path, `{"poet_id":9}`).status() == 400
    expect ayaan.patch(path, `{"title":"Geel"}`).status() == 204
    expect account("hodan", "curator").patch(path, `{"poet_id":null}`).status() == 204
    expect ayaan.patch(path, `{"poet_id":1}`).status() == 403  // It's now the curator's.
    expect bile.get(path).body == `{"id":1,"title":"Geel","poet_id":null,"poet":null}`
  })
}
