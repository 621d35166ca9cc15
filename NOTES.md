# Notes

## What must always hold
1. A recorded wording is kept letter for letter, and nobody is quoted in a spelling that isn't their
   own. Every text in a line's reply is exactly that of a present reading of the line, and a line that's
   marked `recorded` in a person's version is exactly their own reading.
2. No inferred line is ever presented as someone's testimony.
3. Nobody is said to leave out a line unless a curator listed it, or called their recording complete.
4. A line is explained by the fewest changes that fit its recordings, counting people who left none.
5. A difference that the curator has called spelling is never counted as a change, and every other
   difference still is.
6. When several explanations need equally few changes, none is hidden, and nothing that they
   disagree on is called certain.
7. The curator is only sent to a living reciter whose answer could tell the explanations apart.
8. The answers, including versions, depend only on the present recordings, alignments, teachers and
   spelling settings. So reading one changes nothing, and undoing a setting, a listed omission or
   `is_complete` gives back exactly the earlier answers.
9. Nobody can appear among their own teachers for a poem.
10. Adding a recording never changes or removes an existing teacher link.
11. Only a curator lines up versions, and only a curator changes what someone else entered.
12. A contributor can't put a different name, title or poet on work that someone else entered or lined
    up, even by requests sent at the same moment. That includes the name of a teacher whom someone
    else's recording named.
13. Of all the tokens that an account has had, just the newest works.
14. A refused request saves nothing.

## Other rules
These are the ones that neither SPEC.md nor README.md gives.

**Corrections and teachers**
- An entry that a curator has corrected counts as the curator's, so its contributor can't undo that.
  Any `PATCH` of a person or a poem counts, even an empty one.
- A reciter has at most one teacher for a poem. A wording borrowed from a second teacher shows up as
  a change that happened twice.
- A curator takes a link away by deleting or replacing it. A contributor who puts it back gets 403
  `overruled`, and so does their recording if it names that teacher, unless it gets 409 `other_teacher`.
  Just that link is barred, so they may name another teacher, even one with the same name.

**Recordings**
- A line that Postgres can't keep exactly, such as one with a NUL, is refused and never mended.
- A reciter may have several recordings, but only one of them speaks for each line. An alignment that
  names a line that another of them names gets 409 `line_taken`, even if that one is complete and only
  lists it in `left_out`. If both are complete, it gets `already_complete` instead.
- Saying lines in another order isn't a change.
- A reciter whose recording isn't lined up yet may still be suggested as someone to ask.
- A contributor may withdraw their recording even once it's lined up. That clears its alignment,
  including `is_complete`, and doesn't remove a teacher link. Someone whose only part in the poem was
  that recording leaves the teaching tree, and so has no version.
- A withdrawn recording stays readable, and can't be reinstated. Its lines may be sent as a new one.

**Spelling**
- Only what a setting names is evened out, so `é` and `e` with a combining accent differ. An omission
  is never one wording with a text, even a text that's all skipped.
- What a poem ignores has no say in which texts a group may list. So "a" and "A" may both be listed,
  and a text that could never be recorded, such as an empty one, gets 409 `not_recorded`.
- A grouped text that no reading has now is still shown in its line's `spellings`, and still joins
  other texts.
- Groups stay with their line's number, so they don't follow readings that are lined up under another.
  Nothing tells the curator that they've stopped applying.

**Limits**
- Sending a reply has no overall time limit, so slow readers of a very large version can hold much of
  the server's memory for as long as they keep reading.
- Accounts have no quota or rate limit, and can't be listed or demoted. A contributor can fill the
  disk, or a poem's 200 recordings.
