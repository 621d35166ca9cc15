# Reviews

## 2027-01-09, at 51294b4
**No bug found.** Everything below was tried over HTTP, on the program under `stet run`.

### What was tried
- About 2,000 random poems (12,000 lines, 3,300 of them tied), against a separate model that tries
  every explanation. They had several chains, omissions, withdrawals, spelling settings, and texts such
  as `NULL`, `"`, `\`, `{x,y}`, a newline and an emoji. The counts, wordings, entries, pages of lines,
  versions and all of whom-to-ask agreed, including who could settle a line and who could narrow it.
- No token, a wrong one and a replaced one; odd ids, cursors and searches; NULs, half a surrogate pair,
  nulls, repeated fields, and the longest line. Each was refused or answered as documented.
- Up to 32 callers recording and lining up at once, and races to close a circle of teachers, name a
  teacher, take a line, fill a poem's recordings and use one `Idempotency-Key`. Some 6,000 versions
  that were read while their recording was being lined up again were each wholly old or wholly new.
- `kill -9` during 150 recordings, a restart with a new `ADMIN_TOKEN`, and a retry of them all. None
  was lost, cut short or doubled, and the old token stopped working.
- The largest poem as a long chain and as a branching tree, with and without every setting, and with
  groups of texts that no reading has now. The slowest read took 4.4 s, for a version of 595 MB.

### For the owner to decide
Each of these follows README.md or NOTES.md, but could hurt a user. The weightiest is first.
1. **A version gives no sign that other chains disagree.** The poet Warsame taught Asli, who has "x".
   Bile and Cali have "y", and their teachers aren't known. Warsame's version has `likely_text` "x",
   just as if all agreed. Only the line's own reply and whom-to-ask show the split. A family that asks
   how the poet made it gets one reciter's word against two, unawares. Should the item say so?
2. **A contributor can rename a teacher whom someone else's recording named.** One contributor enters
   Warsame, and links Asli to him. A second sends Asli's recording with Warsame as `teacher_id`, and a
   curator lines it up. The first renames him Faarax (204), and Faarax's version now has Asli's line.
   They can delete the link too, and nothing keeps what the second said. That follows from "a recording
   that repeats a link changes nothing", but README.md also says that a person is in use while another
   account's recording "names them". Should naming a teacher count?
3. **A tied line has no `likely_text`,** though the ticket gives one to every `inferred` line (the open
   question in NOTES.md). Asli has "geel" and Bile "ari", and their teacher's item has only
   `possible_texts`. A client that takes a missing field for null would show the line as left out.
4. **A listener can hold much of the server's memory.** Twelve slow readers of the largest tied version
   took it to 1.3 GB, and were still connected after 80 s. Others were answered meanwhile, and the memory
   came back when they left. It takes a poem at the limits. Should sending have a time limit?

These were seen too, and the owner has already accepted them:
- A contributor's withdrawal erases the curator's alignment of that recording for good.
- One contributor can fill a poem's 200 recordings, and a curator's then gets 409.
- A line can be in `nobody_to_ask` though a living person's unexpected answer would settle it. Deeqa
  taught two who have "x", and a dead man whose pupil has "y". Recording her with "y" ends the tie.
