# Notes

## Rules that must always hold
1. A weight is called stable only after staying within tolerance for the whole required period.
2. A new crossing begins only after the scale returns near zero, and is seen to stay there for the whole of `--clear`.
3. The clerk gets one record for each crossing, and it is flagged if the truck never settled.
4. A stalled listener never delays the others, and nor does the clerk's disk, except as rule 11 allows.
5. A silent scale is reported as unavailable, even if nobody reads the warnings, and never by its last weight.
6. However long it was queued, a request about one truck is never answered with the next truck's weight, nor with that of any load that came after the deck had read light for `--clear`.
7. A crossing in which the deck was off zero, or that began before such a deck was next seen clear, never has a record that looks sound.
8. Starting a second adapter changes nothing that the first one says or records.
9. Every weight that a trade port gets for a request for a stable weight is already in the clerk's file, under its own truck's crossing, even if the adapter is killed or loses power the next instant.
10. A record that isn't flagged `REWEIGHED` agrees with every weighing of its crossing.
11. A slow or failing disk delays nothing but the answers that wait for it.
12. A late answer, which is one that `--grace` allows, has exactly the weight in its crossing's record.
13. Once the next crossing has begun, no request is given the last one's weight.
14. Without `--grace`, no request is given the weight of a crossing that has ended, and no weighing is taken for one.
15. A crossing gets no grace if a light reading was followed by one that isn't light, since its truck's weight was last stable. A silence ends a grace for good.
16. Through a kill and a restart, a listener's link never leads to another listener's port.
17. Listeners are served, and records and weighings are filed, whether or not standard error can be written. Warnings never pile up without limit.

## Other rules
- The scale and the listeners speak the formats in README.md, and the records are in UTC.
- An empty deck answers a request for a stable weight with "no truck", and one for the current weight with its stable zero.
- The tolerance limits the spread between the highest and the lowest reading of the period, so a slow creep isn't stable.
- A stable weight keeps its value while the readings flicker within the tolerance of it, so that every listener and the record agree.
- A silence or a damaged line starts both `--settle` and `--clear` again.
- Two zeros with nothing between them aren't enough to end a crossing, however far apart they are. With `--clear 0s`, one is.
- Near zero is on both sides of zero. A scale that has drifted further than that ends no crossing until it's zeroed.
- Two loads are one crossing unless the deck is seen clear between them. A mere burst of noise that's shorter than `--silence` doesn't flag it, even if it hides every line between two trucks.
- A small truck is flagged `INTERRUPTED` if part of its weight hovers at the edge of light, and is light for `--clear`.
- A stable load that's lighter than `--min-truck` by more than the tolerance, such as spilled rock, is never a crossing's weight.
- An adapter that's started again warns again of a deck that's still off zero. It forgets that the deck was, so it doesn't flag a truck that drives on before the deck has settled again.
- A new request replaces one that's still waiting for a stable weight, and the old one gets no answer.
- A waiting request is answered "no truck" once the load may be another truck, even within one crossing. So is a new one, if a truck may have left while it lay unread.
- For that, any silence may hide a truck's leaving, even on an empty deck. A request that may have been sent in a grace is about that grace's truck, so it gets "no truck" if it's read after the next crossing has begun.
- A queued request is taken to be as old as its queue. So a program that never lets its queue empty gets no later truck's stable weight or grace until it does.
- The 2 s that an answer may wait for the disk start when its weight is taken, and a repeat gets 2 s of its own.
- An answer that has waited for the disk has its weighing's weight, even if the truck has since moved or settled at another.
- A request for a stable weight makes its weighing even if another request comes right behind it, and replaces it.
- No weighing is a repeat of one from before a restart, or a silence in its crossing.
- A tailgater of exactly the same weight is a repeat, unless there was a gap of the kind that's flagged `INTERRUPTED`.
- After a restart in mid-crossing, the weighings of a port that's no longer a trade port count for `REWEIGHED`, even if no trade port is left, but not for the record's weight or for `MISSED`.
- A request is within the grace if it's read before the grace is over. Its answer may then wait its 2 s for the disk, even beyond the grace, but not beyond the start of the next crossing.
- If `--clear` is longer than `--settle`, the empty deck settles before its crossing ends. Requests are answered "no truck" from then until the grace starts.
- A crossing that's flagged `MISSED` may still have a late weighing from every trade port.
- A late answer doesn't wait for its crossing's record to be filed. If a kill loses the end of that crossing, it's recorded after the restart, and flagged `INTERRUPTED`.
- If a listener's terminal is full, it loses whole messages.
- The rest of a half-read message is kept however old it gets, so a program that stalls there finishes one old weight, and if it dies, the next one reads that rest first.
- Unread bytes are away for an instant in every `--keep`, so a slow reader that doesn't wait in `read` can find nothing in a port that was just ready.
- Readings that queued up before the adapter opened the scale are ignored.
- The time that a reading may have waited for the adapter counts toward `--silence`, and not toward `--settle` or `--clear`. So a hold-up of `--silence` is a silence. The trucks whose readings queued up meanwhile are flagged `INTERRUPTED`, and share one record unless `--clear` is 0.
- A truck that's on the deck when the adapter stops gets its record after the next start, with the time at which the deck was next seen clear.
- The state is saved five times a second while it changes, so a kill can lose the last 200 ms of a crossing.
- While the disk fails or stalls, the listeners are still served and the records and weighings wait in memory. A stop then logs them and exits with 1. A kill loses them, and so does a stop if the disk doesn't answer for 10 s.
- If only one of the clerk's two files can't be written, the other still is. If `state.json` can't be, neither is.
- A failed write is tried again every 200 ms while a weighing is unfiled, and otherwise every 2 s.
- If the clerk moves a file while a line is being filed, or after the adapter died just then, the new file has that line too, under the same number.
- After a failed write or a crash, either file may be replaced by a copy of itself, to be sure that it's on the disk. Its lines wait until that's possible, or it's moved away. If it's moved just then without its lock, the new one has all of its lines.
- While standard error is full, the latest 1,000 warnings wait, and a line before them says how many were lost. A stop drops those that there's still no room for. What the stop itself has to say may wait for room, after it has filed what it can.
- A damaged `state.json` stops the adapter from starting. Removing it starts the numbers again at 1.
- A program can't keep its port in exclusive mode, since that would outlast the program and lock it out.
- A program that hangs up its port, or breaks it in another way, finds a new one behind the same link.
- A program that turns on its port's echo sends each answer back as a request, as it would on a real serial line. One that reads the display by lines without translating CR can read nothing, and nothing is withdrawn from it.
- A scale's pseudo-terminal is refused if its permissions were changed over 2 s after its link was made, just as if it were that much newer. Making the link again mends that.
- A scale that comes back is left for 650 ms to the adapter that had it, by any that has found it in use. So a second adapter can still get it if the first is held up for that long, or if it was started while the scale was away.
- Any program that holds an `flock` on the scale's terminal counts as another adapter. One that reads it without the lock, as an older adapter does, isn't noticed.
- A dropped listener's link stays if it isn't in `.links`, as an older adapter's isn't, or if somebody has made it again. No port gets its terminal's number.
- The adapter doesn't start if a listener's link would be the one that `--scale` names.
