import keys
import server/scenarios
import ./scenes { added, roob, test_keys, with_server }

with scenarios
with Keys, keys.KeyChecks = test_keys()

test "a name of only white space is refused, and no other is trimmed" {
  with_server(() => {
    (ayaan, _, _) = roob()
    person = ayaan.post("/people", `{"name":" "}`)
    expect person.status() == 400 and person.text_at("field") == "name"
    poem = ayaan.post("/poems", `{"title":"\t\u00a0"}`)
    expect poem.status() == 400 and poem.text_at("field") == "title"
    id = added(ayaan.post("/people", `{"name":" Asli "}`))
    expect ayaan.get("/people/{id}").text_at("name") == " Asli "

    // A search isn't a name, so it may be blank.
    expect ayaan.get("/people?name=%20").int_at("items.size") == 1
  })
}
