# Notes

## Open questions
- **Which formats do the real programs speak?** SPEC.md names none, so the scale's format and the three listeners' formats are made up in the style of common indicators. README.md has them.
- **Which weight counts when a truck settles more than once?** The heaviest, since a truck that pauses with some axles off the deck reads light. One that only pauses half on and then rolls through is recorded at that light weight, and flagged `PARTIAL`. A program that asks during such a pause is given the light weight, since the scale can't tell.
- **Should an empty deck answer a request for a stable weight with 0 kg?** It answers "no truck", so that no ticket is printed for nothing. A request for the current weight does give the stable zero.
- **Is it one truck or two, if the deck reads zero between two loads but the lines are too damaged to see it clear?** One, since rule 2 forbids a new crossing. It's flagged `INTERRUPTED` if the loads were at least `--clear` plus `--silence` apart. So two trucks that are closer than that on a noisy line share a record with no flag.
- **Does the clerk want local time?** The records are in UTC, which has no repeated hour.

## Rules that must always hold
1. A weight is called stable only after staying within tolerance for the whole required period.
2. A new crossing begins only after the scale returns near zero, and is seen to stay there for the whole of `--clear`.
3. The clerk gets one record for each crossing, and it is flagged if the truck never settled.
4. A stalled listener never delays the others.
5. A silent scale is reported as unavailable, and never by its last weight.
6. A request about one truck is never answered with the next truck's weight.

## Other rules
- The tolerance limits the spread between the highest and the lowest reading of the period, so a slow creep isn't stable.
- A stable weight keeps its value while the readings flicker within the tolerance of it, so that every listener and the record agree.
- A silence or a damaged line starts both `--settle` and `--clear` again.
- Two zeros with nothing between them aren't enough to end a crossing, however far apart they are. With `--clear 0s`, one is.
- Near zero is on both sides of zero. A scale that has drifted further than that ends no crossing until it's zeroed.
- A stable load that's lighter than `--min-truck` by more than the tolerance, such as spilled rock, is never a crossing's weight.
- A new request replaces one that's still waiting for a stable weight, and the old one gets no answer.
- A listener that has begun to read a message always gets the rest of it. If its terminal is full, it loses whole messages.
- Readings that queued up before the adapter opened the scale are ignored.
- If the adapter is suspended or held up for `--silence` or longer, that counts as a silence. The trucks that crossed meanwhile share one record, flagged `INTERRUPTED`.
- A truck that's on the deck when the adapter stops gets its record after the next start, with the time at which the deck was next seen clear.
- The state is saved five times a second while it changes, so a kill can lose the last 200 ms of a crossing.
- While the disk fails, the listeners are still served and the records wait in memory. A stop then logs them and exits with 1, and a kill loses them.
- If the adapter dies just after filing a record, and the clerk moves the file away before it starts again, the new file has that record too, under the same number.
- A damaged `state.json` stops the adapter from starting. Removing it starts the numbers again at 1.
- A program can't keep its port in exclusive mode, since that would outlast the program and lock it out.
