// Runs random edits on the server and on plain lists, and compares every reply. This tests what the
// proofs leave out: saving and loading rows.
import keys
import random
import server/scenarios
import ./cast { hodan, with_accounts }
import ./plain_checks
import ./plain_poem { PlainPoem, person_count, status_of }
import ./random_edits
import ./scenes { new_person, new_poem, test_keys }

with scenarios
with Keys, keys.KeyChecks = test_keys()

test "the server agrees with plain lists, on two poems that share their people" {
  set_time_limit(120s)
  var rng = random.new(each(1..=4))
  with_accounts(() => {
    for id in 1..=person_count { _ = new_person(hodan, "Person {id}", status_of(id).name) }
    var both = [1, 2].map(poet_id => PlainPoem { id: new_poem(hodan, poet_id), poet_id })
    for _ in 0..15 {
      for edit poem in both {
        for _ in 0..4 { random_edits.edit_at_random(edit poem, edit rng) }
        for _ in 0..2 { random_edits.respell_at_random(edit poem, edit rng) }
      }

      for poem in both {
        plain_checks.check_versions(poem)
        plain_checks.check_recordings(poem)
        plain_checks.check_links(poem)
        plain_checks.check_answers(poem)
      }
    }
  })
}
