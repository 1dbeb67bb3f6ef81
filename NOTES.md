# Notes

## Rules that must always hold
1. A booklet is never called complete unless every sheet of every copy has the text that we last approved, on the right paper. That's without counting the proof that the family approved, and a draft is never complete.
2. A sheet that the printer didn't confirm is never counted.
3. Saving a paper change never makes a booklet late that would otherwise have been on time, and never makes a late one later. It never delays a booklet's estimate to within the margin of its deadline, or beyond, either as things stand or were every draft approved now.
4. After a jam or a correction, we're told of every printed sheet that has to be thrown away, and no good sheet is printed again. Once we've thrown away what's listed, a correction leaves no surplus copy of a sheet that it replaced, and no copy that's still needed is ever listed.
5. Nothing is sent to the printer unless we've said that its paper is loaded, or after a jam until we've cleared it.
6. When the sheets are folded, every page is there once, in order.
7. Whatever the daemon has said yes to is still there after a crash or a power cut. A spool that an earlier release saved still opens with its counts and its list, even with an empty page or a paper named "crÈme".
8. A sheet is only fed for a draft if its proof is short of that sheet. A draft only becomes approved when we give the number of a ready proof of just its present pages and papers, even across a crash. No proof number is used twice.
9. Moving a proof ahead never delays another booklet's estimate to within the margin of its deadline, or beyond.
10. No two booklets ever have the same name, and a rename never replaces or loses a booklet.
11. A rename changes no booklet's place in the order, or its estimate.
12. When `spoiled` exits with 0, every sheet that we named has come off the counts.

## Other rules
- Unless a booklet is a draft, what staff last submitted or corrected is its approved text.
- Only the approved proof comes off the counts. If the family has an earlier one, staff get it back, or say `spoiled`.
- A proof may stop a run to ask for paper at any hour, and only `load` answers, even if the draft is then canceled.
- A draft's proof is made up from any good sheets that it has, so a printed booklet that becomes a draft may have its proof ready at once.
- `show` fills a draft's identical sheets in turn, as for any booklet. So a ready proof with two alike shows 2 good of the first and 0 of the second.
- A draft keeps its proof number if a correction changes none of its sheets, as with its copies, its service time, or the inside paper of a booklet of 4 pages.
- A sheet is confirmed when the printer command prints the line `printed` last, and exits with 0. An exit code alone isn't enough, since `lp` exits with 0 as soon as a job is queued.
- "Otherwise", in rule 3, means printing whole booklets in order of service time, with just its proof for a draft, or its copies and one more where it's counted as approved. A delay in rule 9 is measured in the same way, but only as things stand, and another draft's proof counts as a booklet. So a proof needn't wait just because a booklet would lose the benefit of grouping.
- Which proof goes ahead is decided again after each sheet and each change of paper. So a proof that fits isn't begun early if, by the estimates, it would then be broken off, and that would break rule 9 or have staff load a paper for nothing. Until it can be begun, the daemon works in order of service time, and brings nothing forward.
- A change of paper that's quicker than `--change-time` can still turn out to be for nothing.
- A booklet that can't be on time keeps its place, even once its service has begun, until staff move it or cancel it. If its paper is out of stock, they can choose another.
- Staff check whether an unconfirmed sheet came out by counting its pile against `show`.
- A page count that isn't a multiple of 4 is refused and not padded, since only staff know where blank pages belong.
- A request that sends an empty page is refused, even if it sends that page again with something in it, and the lowest such page is named. One that's already in the spool is still printed, and hinders no correction.
- Two pages have the same text only if their files have the same bytes. So exporting every PDF again may reprint everything, where `--page` wouldn't.
- A sheet that a correction only moves to another place in the booklet stays good. Undoing a correction doesn't bring back sheets that were listed to be thrown away, since they may already be in the bin.
- A sheet to throw away is described by the place that it had when it was last approved, or when it was fed if it was never counted.
- An entry names the sheet that took its place if that sheet has good copies as the correction is made, even if `show` gives them all to an identical one. If that sheet had several places, it names the outermost. Those words stay until the entry is discarded.
- Sheets with the same pages and paper share one count. When a correction leaves a sheet in fewer places, it keeps as many copies as its remaining places need at the new copy count. The rest are listed as one entry, under the outermost place that lost it.
- A copy that's confirmed after its place was corrected is listed too, unless another place is short of it. So is one whose own place has been filled from the pile of an identical sheet that was corrected.
- A renamed booklet takes along its sheet that's printing, its entries on the list to throw away, and any message that one of its pages is damaged. A canceled booklet's entries keep the name that they had, even if another booklet takes that name and is then renamed. A message about its damaged page can follow that other booklet's rename.
- In a spool from before `rename`, a message about a damaged page keeps the old name until `resume`. And if a canceled booklet's name had already been taken again, its entries from a jam or a correction pass for the new booklet's.
- A rename is refused while any sheet is listed or printing under the new name, but `submit` isn't. A canceled booklet's entries hold up a booklet that's submitted under its name, and its sheet that's printing passes to that booklet.
- Lowering the copy count throws nothing away. The extra sheets are spares, and are listed with the rest if they're corrected. They stay counted but aren't shown, so staff who clear them away say `spoiled`.
- A service time in the past is refused. One with no offset is in the client's time zone, and is the earlier choice where the clocks change. The status is in the daemon's zone.
- A span with a space, such as `2027-03-01 14:00-15:00`, is refused, since its end looks like an offset. So an offset behind UTC needs a `T` in place of the space, unless it's the client's own. After a `T`, what looks like an offset is taken for one, even if a span was meant.
- Of two booklets with the same service time, the one that was submitted first goes first. A booklet begins with the paper that's loaded, or else with its cover, and all copies of one sheet are printed together.
- A later booklet's cover or inside is only brought forward if all of it fits, with `--margin` to spare for each booklet that it delays. For a draft, what's brought forward is just its proof's sheets, even where it's counted as approved.
- Estimates suppose that printing goes on now, even while it's paused, jammed or waiting for paper. They allow the whole of `--sheet-time` for a sheet that's printing, and of `--change-time` for paper that's been asked for. So a booklet with less than that to spare can show as LATE for a while, and still finish on time.
- An estimate or a time to approve by that's more than about 18,000 years off is shown without a date.
- Once the daemon has asked for paper, and after each restart, nothing prints until staff say `load`, even on the paper that it last knew of.
- A sheet counts as unconfirmed if other paper is loaded during it, or if the daemon dies during it.
- Paper names ignore case in any alphabet, and whether an accent is a separate character, but `creme` isn't `crème`. Booklet names have to match exactly.
- Paper names needn't follow Turkish capitals, so `KIRMIZI` isn't `kırmızı`, and `İPEK` isn't `ipek`.
- A paper is shown, and named to the printer command, in one lower-case spelling. So `weiß`, which is `WEISS` in capitals, becomes `weiss`.
- If the state can't be saved, the daemon exits with 3, and a request that got no answer may or may not have been carried out.
- Page files are removed from the spool once no booklet uses them. Other files there are left alone.
- The quotas are 500 booklets, 200 pages and 10,000 copies of each, 128 MiB of page files in a request, and 200 bytes in a name as it's typed. The daemon serves 64 callers at once, and drops one that's silent for 30 seconds.
