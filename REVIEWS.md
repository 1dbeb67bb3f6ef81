# Reviews

## 2027-01-07, of 94d1348
I found two small bugs, and no panic, lost data or wrong count. The first two questions for the owner matter more than the bugs do.

### What I tried
All of this was on the built program, with a script as the printer.
- Renames: odd names and the longest, 100 callers at once, during a sheet, from the printer command itself, just before a kill, and to a canceled booklet's name.
- Printers that hang, flood their output, leave children behind, confirm too late or delete a page.
- A state that's cut short, empty or a link, a second daemon on the same spool or socket, malformed JSON, and service times in odd forms and zones.
- One page of 128 MiB, 25,000 entries to throw away, and 500 booklets and drafts arranged to slow the schedule. No status took a second.
- Over two million random queues, in a copy of the schedule's logic, with staff who change paper faster than `--change-time`. That found bug 1, but no endless asking for paper and no booklet that lost its margin.

### Bugs
Times are minutes from now.

**1. Staff are asked to load a paper for nothing, if they're quicker than `--change-time`.** Serve with `--folding-time 0s`, `pause`, `load white`, and submit these:

| Name | Pages | Copies | Cover | Inside | Service | Draft |
|-|-|-|-|-|-|-|
| adams | 12 | 20 | white | cream | 31 | |
| brown | 4 | 1 | ivory | ivory | 39 | yes |
| clark | 4 | 1 | blue | blue | 43 | yes |
| davis | 12 | 30 | ivory | cream | 47 | |

`resume` says `waiting for you to load blue, for clark`. Say `load blue`, at once or a minute later.
- Right: clark's one sheet prints, as it does if staff take the whole 3 minutes, or else blue is never asked for. NOTES.md says that a proof isn't begun early if it would then be broken off and "have staff load a paper for nothing".
- Seen: nothing prints, and it's `waiting for you to load ivory, for brown`. Blue is asked for again later. No booklet was late.

**2. A message about a canceled booklet's damaged page follows another booklet's rename.** `pause`, `load white`, and submit moore and then more, each with 8 pages of its own and a white inside. Overwrite the spool's copy of moore's page 3, and `resume`, which stops at that page. Then `cancel moore`, `rename more moore` and `rename moore moore-ann`.
- Right: the message doesn't name moore-ann, whose pages are sound. NOTES.md says that what a canceled booklet left keeps its name, "even if another booklet takes that name and is then renamed".
- Seen: ``the spool's copy of page 3 of moore-ann is damaged, so send it again with `correct` ``.

### For the owner to decide
Each of these follows a ticket or NOTES.md, but could hurt.

**1. Should work that's brought forward leave room for a draft's run?** It doesn't, so saving a paper change can make a booklet late that's approved before its `approve by` time. I ran this in real time, in seconds, with `--sheet-time 1s --change-time 1s --margin 5s --folding-time 0s` and white loaded. Each booklet has 4 pages.
- adams has 40 copies on ivory, and its service at 120. moore has 30 on ivory, its service at 122 and its proof ready, so it's to be approved by 85. young has 70 on white, for tomorrow.
- young went first, to save a change. moore turned `AT RISK` at 50, was approved at 80, and was finished at 137, which is late.
- With young on blue, so that nothing was brought forward, the same approval had moore finished at 110.

**2. What if the family keeps an earlier proof too?** Only the last proof comes off the counts, and nothing tells staff to get an earlier one back. Print 20 copies of 8 pages, `correct --draft`, and hand over proof 1. Correct page 1, say `discarded`, hand over a whole proof 2, and approve it. The booklet ended `40/40` and `complete` with 21 inside sheets printed in all, so two proofs would leave 19. Staff can make that up with `spoiled`, if they think of it.

**3. Should a rename be refused while a canceled booklet's sheets are listed under the new name?** This adds to the open question in NOTES.md. Print more and moore, each 20 copies of 4 pages on white, and then `cancel moore` and `rename more moore`. The list says to throw away `20 copies of sheet 1 of moore (pages 1, 2, 3, 4 of 4, on white) printed by` the time of canceling. That now describes the good pile just as well, which it never does after `submit`. Whichever pile goes, `discarded` makes moore `complete`.

**4. Should a span of time with a `T` be refused too?** In New York, `--service 2027-03-01T14:00-15:00` is accepted as midnight, ten hours after the service begins. No zone is 15 hours behind UTC.
