# Who Taught the Poem

A Somali poem is passed on by word of mouth, so families abroad may remember the same poem a little
differently. This service keeps what each reciter said and who taught them. From that, it works out
where each differing line most likely came in, even if that was with someone who left no recording.

Contributors enter the people, their teachers and their recordings. A curator then lines the recordings
up, by saying which line of the poem each recorded line is. Listeners can see where the wordings branch,
or read the whole poem as one person had it. When the evidence can't decide, the service says so, and
tells the curator which living reciter to ask. It's an HTTP API that keeps its data in Postgres.

## The words that it uses
- A **recording** is the text of what one reciter said. It's never edited, though it can be withdrawn.
- A **reading** is how one reciter has one line of the poem, once their recording is lined up. It's
  either a recorded text or an **omission**, which means that they leave the line out.
- A **wording** is one form of a line. Readings share a wording if their texts are the same, or differ
  only in what the curator has called spelling. Leaving the line out is a wording too.
- A **link** says who taught the poem to whom. The poem's **teaching tree** has its poet, its reciters
  and everyone in a link.
- A **chain** is one connected part of that tree. Its **head** is the person who has no known teacher,
  and the rest learned the poem from them, directly or through others.
- A **change** is a pupil whose wording isn't their teacher's.
- An **explanation** of a line gives a wording, recorded or not, to each person in a chain that has a
  reading of it, and contradicts no reading. A **best** one has the fewest changes, and several may tie.
- A person's **version** is the whole poem as they had it. Their own readings are quoted, and the other
  lines are **inferred** from the best explanations.
- A person or a poem is **in use** once someone else's work, or a recording that's lined up, depends on
  it. After that, only a curator can change its name, title or poet.

## Trying it
You need Stet, Postgres 14 or later, curl 7.82 or later, and jq. Run everything below in one shell, from
this folder. These commands start the server on a development database, and wait until it answers:

    export ADMIN_TOKEN=$(openssl rand -hex 16)
    stet run > server.log 2>&1 &
    curl -s --retry 600 --retry-delay 1 --retry-connrefused 127.0.0.1:8080/healthz

The first run makes a new database, and later ones use it again. To get a new one, stop the server and
delete the folder that server.log names. The example adds its own people and poem, so it's safe on a
used database too, where only the ids in the replies differ.

The admin's token may do everything, so these three helpers use it for every request. `add` prints the
id of what it added.

```sh
url=127.0.0.1:${PORT:-8080}
auth="Authorization: Bearer $ADMIN_TOKEN"
get() { curl -sS -H "$auth" "$url$1"; }
put() { curl -sS -H "$auth" "$url$1" -X PUT --json "$2"; }
add() { curl -sS -H "$auth" "$url$1" --json "$2" | jq .id; }
```

**Enter a poem.** Warsame made Roob and taught it to Asli, Bile and Cali. He left no recording.

```sh
warsame=$(add /people '{"name": "Warsame", "status": "deceased"}')
asli=$(add /people '{"name": "Asli", "status": "living"}')
bile=$(add /people '{"name": "Bile", "status": "living"}')
cali=$(add /people '{"name": "Cali", "status": "living"}')
roob=$(add /poems '{"title": "Roob", "poet_id": '$warsame'}')
for pupil in $asli $bile $cali; do
  put /poems/$roob/people/$pupil/teacher '{"teacher_id": '$warsame'}'
done
```

**Add two recordings, and line them up** as lines 1 and 2. Asli and Bile differ on the first line.

```sh
hear() {
  recording=$(add /poems/$roob/recordings '{"reciter_id": '$1', "lines": '"$2"'}')
  put /recordings/$recording/alignment '{"lines": [1, 2]}'
}
hear $asli '["Roobkii gugaa yimid", "Geelii waa daaqay"]'
hear $bile '["Roobkii dayrtaa yimid", "Geelii waa daaqay"]'
```

**Ask where the difference came in.** One change explains it, but two explanations tie. Either Bile
(person 3) changed wording 1, which is Asli's, or Asli (person 2) changed wording 2, which is Bile's.

```sh
get /poems/$roob/lines/1 | jq '{fewest_changes, is_uncertain, explanations}'
```
```json
{"fewest_changes": 1, "is_uncertain": true, "explanations": [
  {"inferred_changes": [{"teacher_id": 1, "learner_id": 3, "from": 1, "to": 2}]},
  {"inferred_changes": [{"teacher_id": 1, "learner_id": 2, "from": 2, "to": 1}]}]}
```

**Read Warsame's version.** Both of his lines are marked as inferred, and the first shows the tie.

```sh
get /poems/$roob/people/$warsame/version | jq .
```
```json
{"person": {"id": 1, "name": "Warsame"}, "waiting_recording_ids": [], "lines": [
  {"basis": "inferred", "line": 1, "possible_texts": ["Roobkii gugaa yimid", "Roobkii dayrtaa yimid"]},
  {"basis": "inferred", "line": 2, "likely_text": "Geelii waa daaqay"}]}
```

**Find out whom to ask.** Cali is living, and could settle line 1.

```sh
get /poems/$roob/whom-to-ask | jq .
```
```json
{"ask": [{
   "person": {"id": 4, "name": "Cali", "status": "living", "teacher_id": 1, "recording_ids": []},
   "could_settle": [1], "could_narrow": []}],
 "nobody_to_ask": [], "missing_teachers": []}
```

**Record Cali's answer.** It agrees with Asli's, so just one best explanation is left, in which Bile
made the change. Warsame's first line now has a likely text.

```sh
hear $cali '["Roobkii gugaa yimid", "Geelii waa daaqay"]'
get /poems/$roob/lines/1 | jq '{is_uncertain, explanations}'
get /poems/$roob/people/$warsame/version | jq '.lines[0]'
```
```json
{"is_uncertain": false, "explanations": [
  {"inferred_changes": [{"teacher_id": 1, "learner_id": 3, "from": 1, "to": 2}]}]}
{"basis": "inferred", "line": 1, "likely_text": "Roobkii gugaa yimid"}
```

When you've finished, `kill $!` stops the server.

## How far you can rely on it
**These rules are proved,** for any people, teachers and readings that are loaded. A line's count of
changes is the fewest that fit its readings. A line is called uncertain exactly when its best
explanations differ. A person is only quoted from their own reading, letter for letter, and an inferred
line is never shown as their words. The curator is sent to someone about a line exactly when they're
living and the best explanations disagree on their wording.

**The database checks the main rules about stored data on every write.** For example, nobody can be
among their own teachers, and a recorded line can't be edited.

**Some jobs are only tested.** They include saving and loading the evidence, writing the JSON, who may
do what, and whether someone's answer could settle a tie or only narrow it.

[The last section](#whats-proved-and-what-isnt) gives all of this in full. `stet prove --thorough`
checks the proofs, and `stet test --thorough --scripts` runs the tests.

# Reference
NOTES.md lists the rules that must always hold, and a few smaller ones that aren't given here.

## Running it for others
`stet release` writes a release to out/, which uses the Postgres that `DATABASE_URL` names.
`ADMIN_TOKEN` is the only token of account 1, the first admin. To replace it, change it and restart.
`HOST` and `PORT` say where it listens, and `HOSTS` lists the names that it answers to.

Give it at least 1 GB of memory if a poem may reach the limits below. With less, that poem's versions
and whom-to-ask may get 507, and if many callers ask for those at once, some may get 500 or 504.

## Routes
Each route takes a bearer token. The roles are `listener`, `contributor`, `curator` and `admin`, and each
may do all that those before it may. A contributor can only change or withdraw their own entries,
and can't put back a teacher link that a curator took away.

| Route | Least role | Body, or what it does |
|-|-|-|
| `POST /accounts` | admin | `name`, `role` |
| `POST /accounts/:id/token` | admin | Gives a new token, and ends the last. Account 1 gets 409 |
| `POST /people`, `PATCH /people/:id` | contributor | `name`, `status` (`living`, `deceased` or `unknown`) |
| `POST /poems`, `PATCH /poems/:id` | contributor | `title`, optional `poet_id` |
| `PUT`, `DELETE /poems/:id/people/:id/teacher` | contributor | `teacher_id` |
| `POST /poems/:id/recordings` | contributor | `reciter_id`, `lines`, optional `teacher_id` and `note` |
| `POST /recordings/:id/withdraw` | contributor | Takes it out of the evidence |
| `PUT /recordings/:id/alignment` | curator | `lines`, optional `left_out` and `is_complete` (below) |
| `PUT /poems/:id/spelling` | curator | `ignore` (below) |
| `PUT /poems/:id/lines/:line/spellings` | curator | `same` (below) |
| `GET /poems/:id/whom-to-ask` | curator | Living reciters who could help, the most useful first, and missing teachers |
| `GET /people?name=`, `/people/:id`, `/poems`, `/poems/:id` | listener | People and poems |
| `GET /poems/:id/recordings`, `/recordings/:id`, `/recordings/:id/alignment` | listener | Recordings |
| `GET /poems/:id/people` | listener | The teaching tree, teachers first |
| `GET /poems/:id/people/:id/version` | listener | The whole poem as one of those people had it (below) |
| `GET /poems/:id/lines`, `/poems/:id/lines/:line` | listener | Each line's wordings, or one line in full |
| `GET /poems/:id/spelling`, `/poems/:id/lines/:line/spellings` | listener | Each setting as it was sent, or an empty list |

Lists of `items` take `limit`, and `after` set to the last page's `next`. A write may be retried under
an `Idempotency-Key` header. `/healthz` needs no token. A poem can have 500 lines, 500 people with a
teacher and 200 recordings that aren't withdrawn, and a recorded line can have 1,000 bytes.

**Names.** A new name or title, for a person, poem or account, gets 400 naming the field if it has only
these characters. Any other is kept exactly, and one that's already stored can be kept or corrected.
- White space: U+0020, U+00A0, U+1680, U+2000 to U+200A, U+2028, U+2029, U+202F, U+205F and U+3000.
- Controls, which include tabs and line breaks: U+0000 to U+001F, and U+007F to U+009F.
- Invisible marks: U+00AD, U+061C, U+200B to U+200F, U+202A to U+202E, U+2060 to U+2069 and U+FEFF.

**Teachers.** No link is invented, not even to the poet, and a poet has no teacher for their own poem.
Only `PUT` replaces a teacher. A recording that names a different one from its reciter's gets 409
`other_teacher`, with the present teacher's name, whoever sends it. A curator who `PUT`s a link again
makes it theirs. A recording or a contributor's `PUT` that repeats a link leaves it as it is.
A recording keeps the `teacher_id` that it was sent with for good, and shows it beside `reciter_id`. It's
null if none was sent, and for one saved before teachers were kept. The tree only follows the links.

**In use.** Only a curator changes the name, title or poet of what's in use. Its contributor gets 403
`in_use`, but may still change a person's `status`, or send a value as it stands. A poem is in use
while it has another account's recording (withdrawn or not) or teacher link, or any reading lined up.
A person is in use while another account's recording (withdrawn or not), link or poem names them, while
any recording that names them has a reading lined up, or while they're the poet of a poem that's in use.
A recording names its reciter and its `teacher_id`.

**Lining up.** The curator numbers the poem's lines, with gaps if they like. `{"lines": [10, null, 30],
"left_out": [20]}` says that a recording's first line is line 10, its second isn't placed, its third is
line 30, and that this version lacks line 20. It says nothing of other lines, so a fragment is fine.
`left_out` reads back in the order that it was sent, or in ascending order if it was saved before
alignments had `is_complete`.

With `"is_complete": true`, the recording is the whole of its reciter's version. It then leaves out
each line that it doesn't place and that any of the poem's alignments places or leaves out, whichever
was sent first, unless another of that reciter's recordings does. Every answer is as if those lines were
in its `left_out`, but the alignment reads back as it was sent. A complete alignment that places no line
gets 400, and a reciter's second complete recording of a poem gets 409 `already_complete`.

**Spelling.** At first, texts that differ at all are different wordings. For a whole poem,
`{"ignore": ["case", "spaces"]}` may list any of these, once each:
- `case`: A to Z match a to z, and no other letters do.
- `apostrophes`: U+2018, U+2019, U+02BC and the backtick match `'`, which is never skipped.
- `punctuation`: `. , ; : ! ? - "`, U+201C and U+201D are skipped.
- `spaces`: the space, tab and no-break space are skipped.

For one line, `{"same": [["gabadh", "gabar"]]}` lists groups of whole texts that are one wording. A
group has at least two, none is listed twice, and there are at most 200 in all. Each has to be exactly
that of a present reading of the line, or already in its groups, or it gets 409 `not_recorded`. Groups
apply to later recordings, and outlast withdrawals and new alignments.

Texts are one wording if any series of matches and groups joins them. Each `PUT` replaces its whole
value, and an empty list undoes it. Neither corrects the poem, puts it in use or changes a recording.

**One line in full.** The reply has these fields, beside `fewest_changes` and `is_uncertain`.
- `wordings` are in the order of their earliest recordings. Each has its `sources`, with their own
  `text`, and its `text` is the one that most of them have, or in a tie the earliest recording's of
  those. A null `text` is an omission.
- A wording's `inferred_entries` are the people with whom it entered, which is `certain` if every
  explanation with the fewest changes agrees, and otherwise `possible`. An entry with no `teacher_id`
  is the earliest known holder.
- `people` gives the `basis` of each person's wording: `recorded`, `left_out`, `inferred` or `unknown`.
  Only `recorded` has words, in their own spelling. `inferred` only has the possible wordings' numbers.
- `explanations` lists up to ten of those that tie. The rest of the reply covers all of them.
- `chain_count` is over 1 if no known teacher joins the recordings, and `fewest_changes` and
  `is_uncertain` then only speak of each chain by itself.

**A person's version** is `{"person": {"id", "name"}, "waiting_recording_ids": […], "lines": […]}`, with
no pages. Anyone in the teaching tree has one, and anyone else gets 404. `waiting_recording_ids` has
their recordings of this poem that aren't withdrawn and have no line placed, in ascending order, and
those may contradict what's inferred. `lines` has an item for each line that anyone has a reading of,
in ascending order, with its `line` and the `basis` that the line's own reply gives them:
- `recorded` has `text`, in their own spelling, and `recording_id`. `left_out` has `recording_id`.
- `inferred` has `likely_text`, the `text` of the wording that the fewest changes give them, which is
  null for an omission. **If several wordings tie for them, there's no `likely_text`,** and
  `possible_texts` has the `text` of each, in the order of the line's `wordings`.
  `other_chain_texts` has the `text` of each wording that has a reading in another chain and isn't one
  of their possible wordings, in that order too. It's absent if there are none.
- `unknown` has no words.

**Whom to ask.** `could_settle` lists the lines where one of the person's possible wordings would leave
just one explanation of the uncertainty that they're part of. `could_narrow` lists those where each
would only rule some out. An answer that isn't one of their possible wordings isn't considered, though
it might end a tie too, even on a line in `nobody_to_ask`.

`missing_teachers` has the people, living or not, whose teacher should be found. A line is split if it
has readings in two or more chains, and two or more wordings, counting an omission. The head of each
chain that has a reading of a split line is listed as a `person`, unless they're the poet, with those
`lines` in ascending order. Most lines come first, and then the lowest id.

## What's proved, and what isn't
### Proved
These hold for any people, teachers and readings.

*Spelling*
- Two readings of a line are one wording exactly when both are omissions, or a series of matches and
  groups joins their texts. So equal texts are always one wording, and with no settings no others are.
  Comparing texts never alters them.

*Complete recordings*
- A reciter whose recording is complete has a reading of every line that anyone does. If a curator
  listed none for them, it's an omission by that recording. No listed reading is lost, and no other is
  added. Below, a *reading* includes those omissions.

*A line*
- `fewest_changes` is the number of changes in a best explanation. `chain_count` is the number of
  chains that have a reading. `is_uncertain` is true exactly when two best explanations differ.
- Each recorded wording is listed once, with all of its sources and no others, each in their own
  spelling. Its `text` is the commonest spelling, and a tie goes to the lowest recording id. No best
  explanation uses a wording that isn't listed.
- Each of the poem's people is shown once, under their own teacher.
- A person who has a reading is shown with it, letter for letter, and with its recording and its
  wording's number. Nobody else is quoted, or said to leave the line out.
- Anyone else is `unknown` if their chain has no reading. Otherwise their possible wordings are all
  those that a best explanation gives them, and no others.
- A wording's entries are all the people with whom it enters in a best explanation, and no others. An
  entry is `certain` exactly when it's in every best explanation.
- Each listed explanation has the changes of a best one, and none is repeated. If
  `has_more_explanations` is false, they're all listed. Otherwise ten are, and there are more.

*A person's version*
- It has one item for each line that anyone has a reading of, in ascending order.
- An item is `recorded` or `left_out` exactly when the person has a reading of that line. It then has
  that reading's recording and any text, letter for letter. It's `unknown` exactly when their chain has
  no reading of the line.
- If all the best explanations agree on the person's wording, an inferred item's `likely_text` is that
  wording's `text`. Otherwise it has no `likely_text`, and `possible_texts` has the `text` of every
  wording that a best explanation gives them, and no other. Readings in other chains have no say in
  which wording that is.
- An inferred item's `other_chain_texts` has the `text` of every wording that has a reading in another
  chain and that no best explanation gives them, and no other. It's absent exactly when there are none.

*Whom to ask*
- The curator is sent to someone about a line exactly when they're marked as living, and two best
  explanations give them different wordings. `nobody_to_ask` has all the uncertain lines that have no
  such person, and no others.
- `missing_teachers` has each head of a chain that has a reading of a split line, apart from the poet,
  and nobody else. Each has those lines and no others.

*Teachers*
- Adding a recording never calls the function that deletes a teacher link. That nothing else in it
  deletes one is only tested.

### Where the proofs stop
The proofs are about working out an answer from the people, readings and settings that a function is
handed. Handing it the right ones is only tested: loading them, splitting the readings into lines,
giving each line its own settings and its poem's complete recordings, and choosing whose version it is.
So is writing the answer as JSON. The proofs don't show that an answer is always given, or that any
list but a version's lines is in order. Nor do they rule out a list repeating an item, unless a rule
above does.

The claims are on `matching.compare_line`, `omissions.add_to`, `report.in_full`, `report.summary`,
`version.items_for`, `advice.whom_to_ask`, `lineage.arrange` and `recordings.add_recording`. Their terms
are defined beside them, and in src/readings.stet, src/meaning.stet, src/missing_teachers.stet and the
three src/*_terms.stet files.

### Checked on every call
A request fails with 500 unless everyone who was loaded is in the tree, and the readings for a version
or for whom to ask are in order of line. Before anything is inferred about a line, it's checked that
each of its readings is by one of those people, and that nobody has two.

### Checked by the database on every write
- Nobody is among their own teachers, and a poet has no teacher.
- A link is never edited. One that's on record as taken away by a curator is only put back by a curator.
- A recorded line is never edited or deleted, and a recording's teacher never changes.
- A reading points to that reciter's own recording, which isn't withdrawn.
- A reciter has at most one complete recording of a poem, and it has a line placed.
- The name, title or poet of what's in use only changes in a row that's saved as a curator's.
- Account 1 has no stored token.
- A poem stays within its limits.

These rules are tested too. Writes that race to close a circle, give the poet a teacher, line up a
withdrawn recording or rename what's coming into use are tried in every order of their statements and
commits, and test/races.py races the routes on two real servers.

### Only tested
- Whether an answer could settle a tie or only narrow it is compared with a model that tries every
  explanation.
- The rows that are saved, loaded and passed to the proved functions are compared with plain lists.
- Each line is compared under its poem's present settings and no others, so undoing one gives back the
  earlier answers. A slow model that tries every step checks this.
- Only the recordings that a curator now calls complete are treated so, and undoing that gives back the
  earlier answers. A model that keeps just the alignments as they were sent checks this.
- The right people have a version, and it follows the present recordings, teachers and settings. It's
  compared with the lines' own replies, and it's read in a transaction that can't write.
- Each of a person's recordings that stands is either quoted in their version or listed as waiting.
- Bad settings are refused, others read back as sent, and of those sent at once one is kept whole.
- The JSON has the right shape, lists are in order, and odd characters come back unchanged.
- Only the right roles may use each route and change each entry, a curator's removals are put on
  record, and a retry saves nothing twice.
- A contributor's correction is refused just if it would relabel someone else's work. A model of the
  names that each piece of work is shown under checks this.
- A recording that names another teacher is refused, a curator can confirm a link, and a refused
  request saves nothing.
- Just the invisible names are refused, which is tried for every character of Unicode.
- Just an account's newest token works.
- The largest poem is answered, with and without every setting. test/largest.py runs it through the
  built server.
- The example above gives the replies that it shows. test/readme.py runs it.
