# Who Taught the Poem

An HTTP service on Postgres that follows a Somali poem from reciter to reciter, and works out where
each differing line most likely entered its transmission.

## Running it
Postgres 14 or later has to be installed.

    export ADMIN_TOKEN=$(openssl rand -hex 16)
    stet run        # serves http://127.0.0.1:8080, on a development database
    stet release    # writes a release to out/, which uses the Postgres that DATABASE_URL names

`ADMIN_TOKEN` is the only token of account 1, the first admin. To replace it, change it and restart.
`HOST` and `PORT` say where it listens, and `HOSTS` lists the names that it answers to.

## An example
Warsame made a poem, and taught it to Asli, Bile and Cali. Asli and Bile differ on a line, and only
Cali is left to ask. In another shell, with the same `ADMIN_TOKEN` and a new database:

```sh
api() { curl -s -X "$1" "127.0.0.1:${PORT:-8080}$2" -H "Authorization: Bearer $ADMIN_TOKEN" ${3:+--json "$3"}; echo; }
api POST /people '{"name": "Warsame", "status": "deceased"}'
for name in Asli Bile Cali; do api POST /people '{"name": "'$name'", "status": "living"}'; done
api POST /poems '{"title": "Roob", "poet_id": 1}'
api POST /poems/1/recordings '{"reciter_id": 2, "teacher_id": 1, "lines": ["Roobkii gugaa yimid"]}'
api POST /poems/1/recordings '{"reciter_id": 3, "teacher_id": 1, "lines": ["Roobkii dayrtaa yimid"]}'
api PUT /poems/1/people/4/teacher '{"teacher_id": 1}'
for id in 1 2; do api PUT /recordings/$id/alignment '{"lines": [1]}'; done
api GET /poems/1/lines/1        # one change, which came with either Asli or Bile
api GET /poems/1/whom-to-ask    # Cali could settle line 1
```

## Routes
Each takes a bearer token. The roles are `listener`, `contributor`, `curator` and `admin`, and each
may do all that those before it may. A contributor can only change or withdraw their own entries,
and can't put back a teacher link that a curator took away.

| Route | Least role | Body, or what it does |
|-|-|-|
| `POST /accounts` | admin | `name`, `role` |
| `POST /accounts/:id/token` | admin | Gives a new token, and ends the last. Account 1 gets 409 |
| `POST /people`, `PATCH /people/:id` | contributor | `name`, `status` (`living`, `deceased` or `unknown`) |
| `POST /poems`, `PATCH /poems/:id` | contributor | `title`, optional `poet_id` |
| `PUT`, `DELETE /poems/:id/people/:id/teacher` | contributor | `teacher_id` |
| `POST /poems/:id/recordings` | contributor | `reciter_id`, `lines`, optional `teacher_id` and `note` |
| `POST /recordings/:id/withdraw` | contributor | Takes it out of the evidence |
| `PUT /recordings/:id/alignment` | curator | `lines`, optional `left_out` (below) |
| `PUT /poems/:id/spelling` | curator | `ignore` (below) |
| `PUT /poems/:id/lines/:line/spellings` | curator | `same` (below) |
| `GET /poems/:id/whom-to-ask` | curator | Living reciters who could help, the most useful first, and missing teachers |
| `GET /people?name=`, `/people/:id`, `/poems`, `/poems/:id` | listener | People and poems |
| `GET /poems/:id/recordings`, `/recordings/:id`, `/recordings/:id/alignment` | listener | Recordings |
| `GET /poems/:id/people` | listener | The teaching tree, teachers first |
| `GET /poems/:id/people/:id/version` | listener | The whole poem as one of those people had it (below) |
| `GET /poems/:id/lines`, `/poems/:id/lines/:line` | listener | Each line's wordings, or one line in full |
| `GET /poems/:id/spelling`, `/poems/:id/lines/:line/spellings` | listener | Each setting as it was sent, or an empty list |

Lists of `items` take `limit`, and `after` set to the last page's `next`. A write may be retried under
an `Idempotency-Key` header. `/healthz` needs no token. A poem can have 500 lines, 500 people with a
teacher and 200 recordings that aren't withdrawn, and a recorded line can have 1,000 bytes.

**Teachers.** Only `PUT` replaces a teacher. A recording that names a different one from its reciter's
gets 409 `other_teacher`, with the present teacher's name, whoever sends it. A curator who `PUT`s a
link again makes it theirs. A recording or a contributor's `PUT` that repeats a link changes nothing.

**In use.** Only a curator changes the name, title or poet of what's in use. Its contributor gets 403
`in_use`, but may still change a person's `status`, or send a value as it stands. A poem is in use
while it has another account's recording (withdrawn or not) or teacher link, or any reading lined up.
A person is in use while another account's recording, link or poem names them, while a recording of
them has a reading lined up, or while they're the poet of a poem that's in use.

**Lining up.** The curator numbers the poem's lines, with gaps if they like. `{"lines": [10, null, 30],
"left_out": [20]}` says that a recording's first line is line 10, its second isn't placed, its third is
line 30, and that this version lacks line 20. It says nothing of other lines, so a fragment is fine.

**Spelling.** At first, texts that differ at all are different wordings. For a whole poem,
`{"ignore": ["case", "spaces"]}` may list any of these, once each:
- `case`: A to Z match a to z, and no other letters do.
- `apostrophes`: U+2018, U+2019, U+02BC and the backtick match `'`, which is never skipped.
- `punctuation`: `. , ; : ! ? - "`, U+201C and U+201D are skipped.
- `spaces`: the space, tab and no-break space are skipped.

For one line, `{"same": [["gabadh", "gabar"]]}` lists groups of whole texts that are one wording. A
group has at least two, none is listed twice, and there are at most 200 in all. Each has to be exactly
that of a present reading of the line, or already in its groups, or it gets 409 `not_recorded`. Groups
apply to later recordings, and outlast withdrawals and new alignments.

Texts are one wording if any series of matches and groups joins them. Each `PUT` replaces its whole
value, and an empty list undoes it. Neither corrects the poem, puts it in use or changes a recording.

**Reading a line.** A change is a pupil whose wording isn't their teacher's.
- `wordings` are in the order of their earliest recordings. Each has its `sources`, with their own
  `text`, and its `text` is the one that most of them have, or in a tie the earliest recording's of
  those. A null `text` is an omission.
- A wording's `inferred_entries` are the people with whom it entered, which is `certain` if every
  explanation with the fewest changes agrees, and otherwise `possible`. An entry with no `teacher_id`
  is the earliest known holder.
- `people` gives the `basis` of each person's wording: `recorded`, `left_out`, `inferred` or `unknown`.
  Only `recorded` has words, in their own spelling. `inferred` only has the possible wordings' numbers.
- `explanations` lists up to ten of those that tie. The rest of the reply covers all of them.
- `chain_count` is over 1 if no known teacher joins the recordings, and `fewest_changes` and
  `is_uncertain` then only speak of each chain by itself.

**A person's version** is `{"person": {"id", "name"}, "lines": […]}`, with no pages. Anyone in the
teaching tree has one, and anyone else gets 404. It has an item for each line that anyone has a reading
of, in ascending order, with its `line` and the `basis` that the line's own reply gives them:
- `recorded` has `text`, in their own spelling, and `recording_id`. `left_out` has `recording_id`.
- `inferred` has `likely_text`, the `text` of the wording that the fewest changes give them, which is
  null for an omission. **If several wordings tie for them, there's no `likely_text`,** and
  `possible_texts` has the `text` of each, in the order of the line's `wordings`.
- `unknown` has no words.

**Whom to ask.** `could_settle` lists the lines where one of the person's possible wordings would leave
just one explanation of the uncertainty that they're part of. `could_narrow` lists those where each
would only rule some out. An answer that isn't one of their possible wordings isn't considered, though
it might end a tie too, even on a line in `nobody_to_ask`.

`missing_teachers` has the people, living or not, whose teacher should be found. A line is split if it
has readings in two or more chains, and two or more wordings, counting an omission. The head of each
chain that has a reading of a split line is listed as a `person`, unless they're the poet, with those
`lines` in ascending order. Most lines come first, and then the lowest id.

## What's proved, and what isn't
**Proved,** for any people, teachers and readings, whenever an answer is given. An explanation gives
any wording at all to each person in a chain that has a reading, and contradicts no reading. A best
one has the fewest changes. src/meaning.stet defines those words, and the claims are on
`matching.compare_line`, `report.of_line`, `report.summary`, `version.lines_of`, `advice.whom_to_ask`
and `lineage.arrange`.
- Given what's ignored and a line's groups, two of its readings are one wording just if both are
  omissions, or a series of matches and groups joins their texts. src/matching_terms.stet defines
  that. Equal texts are always one wording, and with no settings no others are. No text is altered.
- `fewest_changes` is the number of changes in a best explanation, `chain_count` is the number of
  chains that have a reading, and `is_uncertain` is true just if two best explanations differ.
- Each recorded wording is listed once, with all of its sources and no others, each in their own
  spelling. Its `text` is the commonest of those, with a tie going to the lowest recording id. No best
  explanation has any other wording.
- Each of the poem's people is shown once, under their own teacher. A person is only quoted, or said
  to leave the line out, from a reading of their own, letter for letter, with its recording and its
  wording's number. Nothing is inferred for someone who has a reading.
- A person's possible wordings are just those that a best explanation gives them. They're `unknown`
  just if their chain has no reading.
- A wording's entries are just the people with whom it enters in a best explanation. An entry is
  `certain` just if it's in all of them.
- Each listed explanation has exactly the changes of a best one, and no two are the same. They're all
  there just if `has_more_explanations` is false, and otherwise ten are.
- A version has one item for each line that has a reading, in ascending order. It's `recorded` or
  `left_out` just if the person has a reading of that line, and then has that reading's recording and
  any text, letter for letter. It's `unknown` just if their chain has no reading.
- An inferred item has a `likely_text` just if every best explanation gives the person one wording,
  and it's that wording's `text`. Otherwise `possible_texts` has the `text` of each wording that a best
  explanation gives them, and no other.
- The curator is sent to someone about a line just if they're marked as living, and two of its best
  explanations give them different wordings. `nobody_to_ask` has just the uncertain lines that have
  no such person.
- `missing_teachers` has just the heads of the chains that have a reading of a split line, other than
  the poet, and each has just those lines. src/missing_teachers.stet defines those words.

The proofs start from the rows that were loaded, and stop at the record that's sent as JSON. They
don't show that each line is compared under its own groups, or that an answer is always given. Nor do
they cover the order of any list but a version's lines, or rule out a repeated entry, possible wording
or text, suggestion, missing teacher, or line in whom-to-ask.

It's also proved that adding a recording never calls the function that deletes a teacher link. That
no other statement deletes one is only tested.

**Checked on every call,** which fails with 500 otherwise: everyone who was loaded is in the tree;
each reading is by one of them, who has no other of that line; and the readings for a version or for
whom to ask are in order of line.

**Checked by the database on every write,** and tested: nobody is among their own teachers; a poet
has no teacher; a recorded line is never edited or deleted; a reading points to that reciter's own
recording, which isn't withdrawn; a link that's on record as taken away by a curator is only put
back by one; a link is never edited; the name, title or poet of what's in use only changes in a row
that's saved as a curator's; account 1 has no stored token; and a poem's limits. Writes that race to
close a circle, give the poet a teacher, line up a withdrawn recording or rename what's coming into
use are tried in every order of their statements and commits, and test/races.py races the routes on
two real servers.

**Only tested:**
- Whether an answer could settle a tie or only narrow it, against a model that tries every explanation.
- Saving and loading the rows, and passing them to the proved functions, against plain lists.
- That each line is compared under its poem's present settings and no others, so that undoing one
  gives back the earlier answers, against a slow model that tries every step.
- Who has a version, and that it follows the present recordings, teachers and settings, against the
  lines' own replies. It's read in a transaction that can't write.
- Which settings are refused, that they read back as sent, and that of those sent at once one is kept
  whole.
- The JSON, the order of lists, and that odd characters come back unchanged.
- Who may use each route and change each entry, putting a curator's removals on record, and retries.
- That a contributor's correction is refused just if it would relabel someone else's work, against a
  model of the names that each piece of work is shown under.
- Refusing another teacher or a blank name, confirming a link, and that a refused request saves nothing.
- That just an account's newest token works.
- The largest poem, with and without every setting, which test/largest.py runs through the built server.
