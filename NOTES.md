# Notes

## Open questions about the spec
- **Who approves a text?** The spec names no step for it. Here, the pages that staff last submitted or corrected are the approved text, so drafts shouldn't be submitted.
- **How does the printer confirm a sheet?** The spec doesn't say. Here the command has to print the line `printed` last, and exit with 0. An exit code alone isn't enough, since `lp` exits with 0 as soon as a job is queued.
- **What does "otherwise" mean in the rule about paper changes?** Here it's the estimate for printing whole booklets in order of service time.
- **Should a booklet that can't be on time give way to those that can?** Here it doesn't, even once its service has begun. It's shown as late, and staff can move or cancel it.

## Rules that must always hold
1. A booklet is never called complete unless every sheet of every copy has the text that we last approved, on the right paper.
2. A sheet that the printer didn't confirm is never counted.
3. Saving a paper change never makes a booklet late that would otherwise have been on time, and never makes a late one later.
4. After a jam or a correction, we're told of every printed sheet that has to be thrown away, and no good sheet is printed again.
5. Nothing is sent to the printer unless we've said that its paper is loaded, or after a jam until we've cleared it.
6. When the sheets are folded, every page is there once, in order.
7. Whatever the daemon has said yes to is still there after a crash or a power cut.
