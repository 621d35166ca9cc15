# Notes

## Open questions about the spec
None.

## What must always hold
1. A recorded wording is kept letter for letter.
2. No inferred line is ever presented as someone's testimony.
3. A line is explained by the fewest changes that fit its recordings, counting people who left none.
4. When several explanations need equally few changes, none is hidden, and nothing that they
   disagree on is called certain.
5. Nobody can appear among their own teachers for a poem.
6. The curator is only sent to a living reciter whose answer could tell the explanations apart.
7. Only a curator lines up versions, and only a curator changes what someone else entered.
8. Of all the tokens that an account has had, just the newest works.
9. A contributor can't put a different name, title or poet on work that someone else entered or lined
   up, even by requests sent at the same moment.
10. A refused request saves nothing.
11. Adding a recording never changes or removes an existing teacher link.
12. Nobody is ever quoted in a spelling that isn't their own, and every text in a line's reply is
    letter for letter that of a present reading of it.
13. A difference that the curator has called spelling is never counted as a change, and every other
    difference still is.
14. The answers depend only on the present settings and evidence, so undoing a setting gives back
    exactly the earlier answers.
15. A line that's marked `recorded` in a person's version is letter for letter their own reading.
16. A version follows the present recordings, teachers and spelling settings, and reading it changes
    nothing.
17. Nobody is said to leave out a line unless a curator listed it, or called their recording complete.
    Undoing that gives back exactly the earlier answers.
18. A contributor can't put a different name on the teacher whom someone else's recording named, even
    by requests sent at the same moment.

## Other rules
- An entry that a curator has corrected counts as the curator's, so its contributor can't undo that.
  Any `PATCH` of a person or a poem counts, even an empty one.
- A teacher link that a curator deleted or replaced can only be put back by a curator. A contributor
  gets 403 for it, but may name another teacher if the reciter has none. A recording that names it
  gets that 403 too, or 409 `other_teacher` if the reciter now has another teacher.
- Such a removal bars just that link, so it doesn't bar a second person with the same name.
- A reciter has at most one teacher for a poem. A wording borrowed from a second teacher shows up as
  a change that happened twice.
- A poet is in use while their poem is, even if one contributor entered both.
- A poem's poet can't have a teacher for that poem.
- A line that Postgres can't keep exactly, such as one with a NUL, is refused and never mended.
- A withdrawn recording stays readable, and can't be reinstated. The same lines may be sent as a new
  recording, which isn't evidence until a curator lines it up.
- A reciter may have several recordings, but the curator lets only one of them speak for each line.
  Two that name the same line get 409 `line_taken`, even if one is complete and only lists it in
  `left_out`. If both are complete, it's `already_complete`.
- `left_out` reads back in the order that it was sent. One that was saved before alignments had
  `is_complete` is in ascending order.
- Two texts of a line are one wording if they match under the poem's `ignore`, share a group, or are
  joined by a series of such steps, even through a grouped text that no reading has now. Nothing else
  is evened out, so `é` and `e` with a combining accent differ.
- An omission is never one wording with a text, even a text that's all skipped.
- A group's texts are checked letter for letter, whatever the poem ignores. So "a" and "A" may both
  be listed, and one that could never be recorded, such as an empty one, gets 409 `not_recorded`.
- A grouped text stays readable in its line's `spellings` after its recording is withdrawn. Once a
  `PUT` drops it, it can't be put back until a reading has it again.
- Groups stay with their line's number, so they don't follow readings that are lined up under another.
  Nothing tells the curator that they've stopped applying.
- Leaving a line out counts as a wording of its own. Saying lines in another order isn't a change.
- A recording that isn't complete is only evidence for the lines that a curator has lined up. Until
  then its reciter's wording is inferred like anyone's, and they may be suggested as someone to ask.
- A contributor may withdraw their recording even once it's lined up. That clears its alignment for
  good, including `is_complete`, and leaves its reciter's teacher as it was.
- No link is invented, not even to the poet. A reciter whose teacher isn't known heads a chain of
  their own. A difference between two chains isn't counted as a change and doesn't make the line
  uncertain, but whom-to-ask lists their heads in `missing_teachers`.
- Nothing is inferred for a chain in which nobody has a reading of the line.
- A tied line has `possible_texts` and no `likely_text`, so a client mustn't take a missing
  `likely_text` for a null one, which is an omission.
- A version only shows a tie if it's about that person's own wording. A line that's uncertain
  elsewhere in the tree still has a `likely_text`.
- Someone whose only part in a poem was a recording that's now withdrawn has no version of it.
- In whom-to-ask, only a wording that a best explanation gives someone counts as their answer.
- The data names living people, so even reading takes an account.
- Sending a reply has no overall time limit, so slow readers of a very large version can hold much of
  the server's memory for as long as they keep reading.
- Accounts have no quota or rate limit, and can't be listed or demoted. A contributor can fill the
  disk, or a poem's 200 recordings.
