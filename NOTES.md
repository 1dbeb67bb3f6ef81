# Notes

## Rules that must always hold
1. A booklet is never called complete unless every sheet of every copy has the text that we last approved, on the right paper. That's without counting the proof that the family approved, and a draft is never complete.
2. A sheet that the printer didn't confirm is never counted, and when `spoiled` exits with 0, every sheet that we named has come off the counts.
3. Neither saving a paper change nor moving a proof ahead ever delays another booklet's estimate to within the margin of its deadline, or beyond. So neither makes a booklet late, or a late one later. For saving a change, that also holds were every draft approved now, with one more copy.
4. After a jam or a correction, we're told of every printed sheet that has to be thrown away, and no good sheet is printed again. Once we've thrown away what's listed, a correction leaves no surplus copy of a sheet that it replaced, and no copy that's still needed is ever listed.
5. Nothing is sent to the printer unless we've said that its paper is loaded, or after a jam until we've cleared it.
6. When the sheets are folded, every page is there once, in order.
7. Whatever the daemon has said yes to is still there after a crash or a power cut. A spool that an earlier release saved still opens with its counts and its list, even with an empty page or a paper named "crÈme".
8. A sheet is only fed for a draft if its proof is short of that sheet. A draft only becomes approved when we give the number of a ready proof of just its present pages and papers, even across a crash. No proof number is used twice.
9. No two booklets ever have the same name. A rename never replaces or loses a booklet, and changes no booklet's place in the order, or its estimate.

## Other rules

### Submitting
- A request that sends an empty page is refused, even if it sends that page again with something in it, and the lowest such page is named. One that's already in the spool is still printed, and hinders no correction.
- A service time in the past is refused. One with no offset is in the client's time zone, and is the earlier choice where the clocks change. The status is in the daemon's zone.
- A span with a space, such as `2027-03-01 14:00-15:00`, is refused, since its end looks like an offset. So an offset behind UTC needs a `T` in place of the space, unless it's the client's own. After a `T`, what looks like an offset is taken for one, even if a span was meant.
- A paper has one lower-case spelling in any alphabet, which the printer command gets too. So `weiß`, which is `WEISS` in capitals, becomes `weiss`. Turkish capitals aren't followed, so `KIRMIZI` isn't `kırmızı`, and `İPEK` isn't `ipek`. Booklet names have to match exactly.
- The quotas are 500 booklets, 200 pages and 10,000 copies of each, 128 MiB of page files in a request, and 200 bytes in a name as it's typed. The daemon serves 64 callers at once, and drops one that's silent for 30 seconds.
- Page files are removed from the spool once no booklet uses them. Other files there are left alone.

### The order and the estimates
- Of two booklets with the same service time, the one that was submitted first goes first. A booklet begins with the paper that's loaded, or else with its cover, and all copies of one sheet are printed together.
- A booklet that can't be on time keeps its place, even once its service has begun, until staff move it or cancel it.
- A later booklet's cover or inside is only brought forward if all of it fits. For a draft, that's just its proof's sheets, even where it's counted as approved.
- A delay in rule 3 is measured as README.md says, and another draft's proof counts as a booklet. So a proof needn't wait just because a booklet would lose the benefit of a saved change of paper.
- The next step is decided again after each sheet and each change of paper. So a proof that fits isn't begun early if, by the estimates, it would then be broken off, and that would break rule 3 or have staff load a paper for nothing. Until it can be begun, the daemon works in order of service time, and brings nothing forward. A change that's quicker than `--change-time` can still turn out to be for nothing.
- Estimates suppose that printing goes on now, even while it's paused, jammed or waiting for paper. They allow the whole of `--sheet-time` for a sheet that's printing, and of `--change-time` for paper that's been asked for. So a booklet with less than that to spare can show as LATE for a while, and still finish on time.
- An estimate or a time to approve by that's more than about 18,000 years off is shown without a date.

### Corrections and the list
- A sheet that a correction only moves to another place stays good. Undoing a correction doesn't bring back sheets that were listed, since they may already be in the bin.
- A sheet that's left in fewer places keeps as many copies as those need at the new copy count, with any proof. The rest are one entry, under the outermost place that lost it.
- A copy that's confirmed after its place was corrected, or was filled from an identical sheet's pile, is only counted if the booklet is short of it. Otherwise it's listed, under the place that it had when it was fed.
- An entry names the sheet that took its place if that sheet has good copies as the correction is made, even if `show` gives them all to an identical one. If that sheet had several places, it names the outermost. Those words stay until the entry is discarded.
- `show` fills identical sheets in turn. So a ready proof with two alike shows 2 good of the first and 0 of the second.

### Names
- A renamed booklet takes along its sheet that's printing, and any message that one of its pages is damaged.
- If a booklet is submitted under a canceled one's name, the canceled one's sheet that's printing passes to it. The canceled one's entries don't follow it if it's then renamed, though a message about a damaged page can.
- In a spool from before `rename`, a message about a damaged page keeps the old name until `resume`. And if a canceled booklet's name had already been taken again, its entries from a jam or a correction pass for the new booklet's.
