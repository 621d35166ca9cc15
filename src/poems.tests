import keys
import server/scenarios
import ./cast { ayaan, hodan, idil, unknown_id, with_accounts }
import ./scenes { added, new_person, new_poem, test_keys }

with scenarios
with Keys, keys.KeyChecks = test_keys()

test "a poem is shown with its poet, who may be unknown" {
  with_accounts(() => {
    id = new_poem(ayaan, new_person(ayaan, "Warsame"))
    expect ayaan.get("/poems/{id}").body == `{"id":1,"title":"Roob","poet_id":1,"poet":"Warsame"}`
    _ = added(ayaan.post("/poems", `{"title":"Geel"}`))
    expect ayaan.get("/poems").json_at("items.1")
      == `{"id":2,"title":"Geel","poet_id":null,"poet":null}`
    expect ayaan.post("/poems", `{"title":"Geel","poet_id":9}`).text_at("field") == "poet_id"
    expect ayaan.get("/poems/{unknown_id}").status() == 404
  })
}

test "a poem is corrected by whoever entered it, or by a curator" {
  with_accounts(() => {
    path = "/poems/{new_poem(ayaan, new_person(ayaan, "Warsame"))}"
    expect idil.patch(path, `{"poet_id":null}`).status() == 403
    expect ayaan.patch(path, `{"poet_id":9}`).status() == 400
    expect ayaan.patch(path, `{"title":"Geel"}`).status() == 204
    expect hodan.patch(path, `{"poet_id":null}`).status() == 204
    expect ayaan.patch(path, `{"poet_id":1}`).status() == 403  // It's now the curator's.
    expect idil.get(path).body == `{"id":1,"title":"Geel","poet_id":null,"poet":null}`
  })
}
