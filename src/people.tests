import keys
import server/scenarios
import ./scenes { account, new_person, test_keys, with_server }

with scenarios
with Keys, keys.KeyChecks = test_keys()

test "a contributor adds people, and a listener can't" {
  with_server(() => {
    ayaan = account("ayaan", "contributor")
    expect new_person(ayaan, "Cali") != new_person(ayaan, "Cali")  // Names are often shared.
    expect ayaan.post("/people", `{"name":""}`).status() == 400
    expect account("liban", "listener").post("/people", `{"name":"Cali"}`).status() == 403
  })
}
