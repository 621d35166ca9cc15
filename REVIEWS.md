# Reviews
The owner has since settled all of the questions below. README.md and NOTES.md say what holds today.

## 2027-01-09, at 51294b4
**No bug found.** Everything below was tried over HTTP, on the program under `stet run`.

### What was tried
- About 2,000 random poems (12,000 lines, 3,300 of them tied), against a separate model that tries
  every explanation. They had several chains, omissions, withdrawals, spelling settings, and texts such
  as `NULL`, `"`, `\`, `{x,y}`, a newline and an emoji. The counts, wordings, entries, pages of lines,
  versions and all of whom-to-ask agreed, including who could settle a line and who could narrow it.
- No token, a wrong one and a replaced one; odd ids, cursors and searches; NULs, half a surrogate pair,
  nulls, repeated fields, and the longest line. Each was refused or answered as documented.
- Up to 32 callers recording and lining up at once, and races to close a circle of teachers, name a
  teacher, take a line, fill a poem's recordings and use one `Idempotency-Key`. Some 6,000 versions
  that were read while their recording was being lined up again were each wholly old or wholly new.
- `kill -9` during 150 recordings, a restart with a new `ADMIN_TOKEN`, and a retry of them all. None
  was lost, cut short or doubled, and the old token stopped working.
- The largest poem as a long chain and as a branching tree, with and without every setting, and with
  groups of texts that no reading has now. The slowest read took 4.4 s, for a version of 595 MB.

### For the owner to decide
Each of these follows README.md or NOTES.md, but could hurt a user. The weightiest is first.
1. **A version gives no sign that other chains disagree.** The poet Warsame taught Asli, who has "x".
   Bile and Cali have "y", and their teachers aren't known. Warsame's version has `likely_text` "x",
   just as if all agreed. Only the line's own reply and whom-to-ask show the split. A family that asks
   how the poet made it gets one reciter's word against two, unawares. Should the item say so?
2. **A contributor can rename a teacher whom someone else's recording named.** One contributor enters
   Warsame, and links Asli to him. A second sends Asli's recording with Warsame as `teacher_id`, and a
   curator lines it up. The first renames him Faarax (204), and Faarax's version now has Asli's line.
   They can delete the link too, and nothing keeps what the second said. That follows from "a recording
   that repeats a link changes nothing", but README.md also says that a person is in use while another
   account's recording "names them". Should naming a teacher count?
3. **A tied line has no `likely_text`,** though the ticket gives one to every `inferred` line (the open
   question in NOTES.md). Asli has "geel" and Bile "ari", and their teacher's item has only
   `possible_texts`. A client that takes a missing field for null would show the line as left out.
4. **A listener can hold much of the server's memory.** Twelve slow readers of the largest tied version
   took it to 1.3 GB, and were still connected after 80 s. Others were answered meanwhile, and the memory
   came back when they left. It takes a poem at the limits. Should sending have a time limit?

These were seen too, and the owner has already accepted them:
- A contributor's withdrawal erases the curator's alignment of that recording for good.
- One contributor can fill a poem's 200 recordings, and a curator's then gets 409.
- A line can be in `nobody_to_ask` though a living person's unexpected answer would settle it. Deeqa
  taught two who have "x", and a dead man whose pupil has "y". Recording her with "y" ends the tie.

## 2027-01-09, at 3327c70
**No bug found.** This looked where the review above didn't, over HTTP, on the built program.

### What was tried
- 48,000 random writes by two contributors, a curator and a listener, against a separate model of who
  may change what, written from README.md and NOTES.md. Every status agreed, and so did what was saved.
- 1,600 database connections cut at random points, with each write retried under its key. Failures were
  all 503, nothing was lost or doubled, and every read matched a healthy copy of the server's.
- Data from the first finished build (e0377d8), opened by today's, and then dumped and restored. It read
  back the same, and its tokens and keys still worked, apart from account 1's stored token, as intended.
- An archive of 5,700 poems, 19,000 people and 1.4 million readings. No call took over 0.5 s while it
  grew, and paging missed nobody.
- Poems at the limits with 1,201 people, or with 300 unrecorded people all in doubt, and with grouped
  lines of only `"`, `\` or `’`. Each read was answered when sent alone, the slowest in 6.4 s.
- A version by `HEAD`, HTTP/1.0 and pipelining, and a shutdown partway through one, which resets the
  connection. One key from two accounts, bodies that aren't UTF-8, odd `PATCH`es, and searches in Arabic.

### For the owner to decide
The four questions above are still open. These are new, and the weightiest is first.
1. **A version can contradict the person's own recording, with no sign that they have one.** Warsame
   taught Asli and Bile. Bile's "geel" is lined up, and Asli's "ari" isn't yet. Asli's version has
   `inferred` "geel". That follows NOTES.md, but her family would read aloud a word that she's recorded as
   not saying. Should a version say that a recording is waiting to be lined up?
2. **A line that a pupil added is credited to the poet, unless the curator remembers `left_out`.** Warsame
   is recorded with "kow" and "laba", lined up as [1, 2]. His pupil's "kow", "laba" and "saddex" are then
   lined up as [1, 2, 3]. Warsame's version gains `inferred` "saddex", and line 3 has no change, with a
   `certain` entry at Warsame. His recording is taken for a fragment, as README.md says, so each new line
   means going back to every earlier recording. Should a curator be able to call a recording complete?
3. **Renumbering a line silently stops its groups from applying.** Asli's "gabadh" and Bile's "gabar" are
   grouped on line 1, and both are lined up again as line 10. Their teacher's `likely_text` turns into a
   tie. The group stays on line 1, as NOTES.md says, but no list shows that line any more. Should groups
   that have lost their readings be shown to the curator?
4. **A name of only a text direction mark is accepted.** A person or an account named U+200E gets 201, and
   so does a poem titled with a space and U+200F. All look blank. NOTES.md counts "zero-width characters"
   as white space, and U+200B does get 400, but these marks and U+00AD don't. The ticket only asked about
   white space. Should they be refused, or should NOTES.md say which characters count?
5. **Many reads at once of a poem at the limits can fail.** With 8 callers asking whom-to-ask of 200
   recordings of 500 lines, 2 of 16 requests once got 500 for CPU time, and with 24 callers 5 of 48 got
   504. A second try had no failure, and nor did 50 recordings of 200 lines. With `STET_MEMORY=512MB`,
   even one caller gets 507 for the largest poem's version or whom-to-ask, and with `1GB` they're
   answered. Those are the server library's limits. Should README.md say how much memory is needed?
