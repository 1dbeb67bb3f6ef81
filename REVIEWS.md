# Reviews

## 2027-01-07, of e3970ac
This second review looked where the one below didn't. I found one bug, and no panic or lost data. The program hasn't changed, so that review's bugs and questions still stand.

### What I tried
All of this was on the built program, with a script as the printer.
- 1,111 random days of 250 steps, against my own model of the tray: jams, corrections, drafts, renames and identical sheets, with kills during a sheet. Two thirds began on an earlier release, and were upgraded at each kill. Nothing was miscounted, reprinted needlessly or wrongly called complete or ready.
- Spools that two still older releases saved, with `crÈme`. Another program's state.json, a state with a misspelled key, a spool that's moved while in use, and a file where the socket goes.
- Spools, sockets, printers and pages reached through links and `..`, pages from pipes, and a file name that isn't UTF-8.
- Options given twice, odd numbers, 18 forms of `TZ` checked against `date`, the latest service time that's allowed, and about 2,900 paper names in mixed alphabets.
- `nohup`, a daemon that's suspended past `--timeout`, and printers that stop themselves, read their input or alter their pages.
- 500 booklets of 200 pages, no two pages alike and half of them drafts. The last `submit` and a status each took under a second.
- README.md's example, which does what it says.

### Bug
**`spoiled` silently drops all but the last `--page`, and the booklet is then complete with sheets short.** Print moore, with 8 pages and 20 copies on white, until it's complete. One whole copy is ruined, so say `spoiled moore --page 1 --page 3`, repeating `--page` as `correct` allows.
- Right: a cover and an inside sheet are reprinted, or the command exits with 2 and changes nothing. Staff said that both were thrown away, and rule 1 in NOTES.md needs every sheet of every copy.
- Seen: it exits with 0, and only the inside sheet is reprinted. moore is `40/40` and `complete` with 19 covers. The only hint is the 20 good covers in the reply's table.
- `--page 1 --count 5 --page 3 --count 2` loses all 5 covers in the same way, and `collect` works.

### For the owner to decide
Each of these follows a ticket or NOTES.md, but could hurt.

**1. Should staff be told when a correction moves a good pile?** They aren't, so the list can seem to mean the good one. Print moore, with pages p1 to p12 and 20 copies on white. Then take one inside sheet out and put a new one in the middle, with `correct moore p1 p2 p5 p6 n1 n2 n3 n4 p7 p8 p11 p12`.
- The one reply shows 20 good of sheet 2, with pages 3, 4, 9, 10, and says to throw away `20 copies of sheet 2 of moore (pages 3, 4, 9, 10 of 12, on white)`. The table goes by the new places, and the list by the old.
- Both piles were printed before the entry's time. Staff who look those pages up in the corrected text would throw away the good pile and keep the one that was taken out, and `discarded` makes moore `complete`.

**2. Should a proof stop a run when nobody may be there to change the paper?** With white loaded, submit young (8 pages, 150 copies, on white, service in 15 hours). As it prints, submit a draft with an ivory cover, for next week. young stopped at `5/300` for the draft's ivory, and stayed stopped once the draft was canceled, since only `load` answers. So a draft that's sent last thing at night can hold up the morning's run. The status says that it's waiting, but calls young `on time`.

**3. Should a draft be `AT RISK` if its proof is expected after its time to approve by?** Serve with `--sheet-time 60s --change-time 180s --folding-time 0s`, `pause` and `load white`. Times are minutes from now. Submit young (4 pages, 60 copies, on white, service at 65) and the draft moore (8 pages, 20 copies, ivory cover, white inside, service at 110). moore shows `proof 1 expected` 65, `approve by` 54, with no warning, though nobody can approve it by then.

**4. Should `show` give the number of spares?** Print 20 copies, and `correct --copies 10`. It then shows 10 good, and nothing says that the other 10 are still counted. `--copies 20` is `complete` at once, and at 10 copies `spoiled --count 3` reprints nothing. Both are wrong if staff have cleared the extras away without saying `spoiled`.

## 2027-01-07, of 94d1348
I found two small bugs, and no panic, lost data or wrong count. The first two questions for the owner matter more than the bugs do.

### What I tried
All of this was on the built program, with a script as the printer.
- Renames: odd names and the longest, 100 callers at once, during a sheet, from the printer command itself, just before a kill, and to a canceled booklet's name.
- Printers that hang, flood their output, leave children behind, confirm too late or delete a page.
- A state that's cut short, empty or a link, a second daemon on the same spool or socket, malformed JSON, and service times in odd forms and zones.
- One page of 128 MiB, 25,000 entries to throw away, and 500 booklets and drafts arranged to slow the schedule. No status took a second.
- Over two million random queues, in a copy of the schedule's logic, with staff who change paper faster than `--change-time`. That found bug 1, but no endless asking for paper and no booklet that lost its margin.

### Bugs
Times are minutes from now.

**1. Staff are asked to load a paper for nothing, if they're quicker than `--change-time`.** Serve with `--folding-time 0s`, `pause`, `load white`, and submit these:

| Name | Pages | Copies | Cover | Inside | Service | Draft |
|-|-|-|-|-|-|-|
| adams | 12 | 20 | white | cream | 31 | |
| brown | 4 | 1 | ivory | ivory | 39 | yes |
| clark | 4 | 1 | blue | blue | 43 | yes |
| davis | 12 | 30 | ivory | cream | 47 | |

`resume` says `waiting for you to load blue, for clark`. Say `load blue`, at once or a minute later.
- Right: clark's one sheet prints, as it does if staff take the whole 3 minutes, or else blue is never asked for. NOTES.md says that a proof isn't begun early if it would then be broken off and "have staff load a paper for nothing".
- Seen: nothing prints, and it's `waiting for you to load ivory, for brown`. Blue is asked for again later. No booklet was late.

**2. A message about a canceled booklet's damaged page follows another booklet's rename.** `pause`, `load white`, and submit moore and then more, each with 8 pages of its own and a white inside. Overwrite the spool's copy of moore's page 3, and `resume`, which stops at that page. Then `cancel moore`, `rename more moore` and `rename moore moore-ann`.
- Right: the message doesn't name moore-ann, whose pages are sound. NOTES.md says that what a canceled booklet left keeps its name, "even if another booklet takes that name and is then renamed".
- Seen: ``the spool's copy of page 3 of moore-ann is damaged, so send it again with `correct` ``.

### For the owner to decide
Each of these follows a ticket or NOTES.md, but could hurt.

**1. Should work that's brought forward leave room for a draft's run?** It doesn't, so saving a paper change can make a booklet late that's approved before its `approve by` time. I ran this in real time, in seconds, with `--sheet-time 1s --change-time 1s --margin 5s --folding-time 0s` and white loaded. Each booklet has 4 pages.
- adams has 40 copies on ivory, and its service at 120. moore has 30 on ivory, its service at 122 and its proof ready, so it's to be approved by 85. young has 70 on white, for tomorrow.
- young went first, to save a change. moore turned `AT RISK` at 50, was approved at 80, and was finished at 137, which is late.
- With young on blue, so that nothing was brought forward, the same approval had moore finished at 110.

**2. What if the family keeps an earlier proof too?** Only the last proof comes off the counts, and nothing tells staff to get an earlier one back. Print 20 copies of 8 pages, `correct --draft`, and hand over proof 1. Correct page 1, say `discarded`, hand over a whole proof 2, and approve it. The booklet ended `40/40` and `complete` with 21 inside sheets printed in all, so two proofs would leave 19. Staff can make that up with `spoiled`, if they think of it.

**3. Should a rename be refused while a canceled booklet's sheets are listed under the new name?** This adds to the open question in NOTES.md. Print more and moore, each 20 copies of 4 pages on white, and then `cancel moore` and `rename more moore`. The list says to throw away `20 copies of sheet 1 of moore (pages 1, 2, 3, 4 of 4, on white) printed by` the time of canceling. That now describes the good pile just as well, which it never does after `submit`. Whichever pile goes, `discarded` makes moore `complete`.

**4. Should a span of time with a `T` be refused too?** In New York, `--service 2027-03-01T14:00-15:00` is accepted as midnight, ten hours after the service begins. No zone is 15 hours behind UTC.
