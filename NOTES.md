# Notes

## Open questions about the spec
- **Is a poet in use when their poem is?** Here they are, even if one contributor entered both. The
  ticket's list of uses leaves that out, but renaming the poet would put a different poet on someone
  else's work, which it forbids. The cost is that a curator has to mend a slip in that name.
- **Can a reciter have two teachers for one poem?** The spec speaks of a tree, so each has at most
  one. A wording borrowed from a second teacher shows up as a change that happened twice.
- **May a contributor withdraw a recording that's been lined up?** They may, and the curator's
  alignment of it is lost for good. That could take a curator instead.
- **Are two spellings one wording?** Not here: wordings are the same only if every byte is, so a
  transcriber's `'` for `’` counts as a change.
- **How far does a curator's removal of a teacher link reach?** It bars just that link, for every
  contributor and for good. A curator can't yet say that a reciter has no known teacher at all, so a
  contributor can get round it by adding a second person with the teacher's name.
- **Should the curator be sent to someone whose answer only helps if it's a surprise?** Not here: only
  a wording that a best explanation gives them counts. So a line can have `nobody_to_ask`, or someone
  who `could_narrow` it, though an unexpected answer would end the tie. Counting those would send the
  curator to more people, for answers that the evidence speaks against.
- **Who may listen?** The data names living people, so even reading takes an account.
- **How far are accounts trusted?** Only the admin makes them, so they have no quota or rate limit. A
  contributor can fill the disk, or a poem's 200 recordings. Accounts can't be listed or demoted.

## What must always hold
1. A recorded wording is kept letter for letter.
2. No inferred line is ever presented as someone's testimony.
3. A line is explained by the fewest changes that fit its recordings, counting people who left none.
4. When several explanations need equally few changes, none is hidden, and nothing that they
   disagree on is called certain.
5. Nobody can appear among their own teachers for a poem.
6. The curator is only sent to a living reciter whose answer could tell the explanations apart.
7. Only a curator lines up versions, and only a curator changes what someone else entered.
8. Of all the tokens that an account has had, just the newest works.
9. A contributor can't put a different name, title or poet on work that someone else entered or lined
   up, even by requests sent at the same moment.
10. A refused request saves nothing.
11. Adding a recording never changes or removes an existing teacher link.

## Other rules
- An entry that a curator has corrected counts as the curator's, so its contributor can't undo that.
  Any `PATCH` of a person or a poem counts, even an empty one.
- A teacher link that a curator deleted or replaced can only be put back by a curator. A contributor
  gets 403 for it, but may name another teacher if the reciter has none. A recording that names it
  gets that 403 too, or 409 `other_teacher` if the reciter now has another teacher.
- A new name or title that's only white space, counting zero-width characters, gets 400 naming the
  field. Other names aren't trimmed. A blank one that's already stored can be kept or corrected.
- A poem's poet can't have a teacher for that poem.
- A line that Postgres can't keep exactly, such as one with a NUL, is refused and never mended.
- A withdrawn recording stays readable, and can't be reinstated. The same lines may be sent as a new
  recording, which isn't evidence until a curator lines it up.
- A reciter may have several recordings, but the curator lets only one of them speak for each line.
- Leaving a line out counts as a wording of its own. Saying lines in another order isn't a change.
- A recording is only evidence for the lines that a curator has lined up. Until then its reciter's
  wording is inferred like anyone's, and they may be suggested as someone to ask.
- Withdrawing a recording clears its alignment, and leaves its reciter's teacher as it was.
- No link is invented, not even to the poet. A reciter whose teacher isn't known heads a chain of
  their own. A difference between two chains isn't counted as a change and doesn't make the line
  uncertain, but whom-to-ask lists their heads in `missing_teachers`.
- Nothing is inferred for a chain in which nobody has a reading of the line.
