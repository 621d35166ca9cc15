import keys
import server/scenarios
import ./cast { ayaan, hodan, idil, liban, unknown_id, with_accounts }
import ./scenes { new_person, test_keys }

with scenarios
with Keys, keys.KeyChecks = test_keys()

test "a contributor adds people, and a listener can't" {
  with_accounts(() => {
    expect new_person(ayaan, "Cali") != new_person(ayaan, "Cali")  // Names are often shared.
    expect ayaan.post("/people", `{"name":""}`).status() == 400
    expect liban.post("/people", `{"name":"Cali"}`).status() == 403
  })
}

test "people are found by part of their name, by those who are signed in" {
  with_accounts(() => {
    _ = new_person(ayaan, "Cali Warsame")
    id = new_person(ayaan, "Xaawo Jaamac", "living")
    expect liban.get("/people").int_at("items.size") == 2
    expect liban.get("/people?name=jaam").json_at("items")
      == `[{"id":2,"name":"Xaawo Jaamac","status":"living"}]`
    expect liban.get("/people?name=%25").int_at("items.size") == 0
    expect scenarios.anonymous().get("/people/{id}").status() == 401
  })
}

test "a person is corrected by whoever entered them, or by a curator" {
  with_accounts(() => {
    path = "/people/{new_person(ayaan, "Cali", "living")}"
    expect idil.patch(path, `{"name":"Xasan"}`).status() == 403
    expect ayaan.patch(path, `{"name":"Cali Warsame"}`).status() == 204
    expect hodan.patch(path, `{"status":"deceased"}`).status() == 204
    expect ayaan.patch(path, `{"status":"living"}`).status() == 403  // It's now the curator's.
    expect idil.get(path).body == `{"id":1,"name":"Cali Warsame","status":"deceased"}`
    expect ayaan.patch("/people/{unknown_id}", `{"name":"Xasan"}`).status() == 404
  })
}
