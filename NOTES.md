# Notes

## Rules that must always hold
Comments in the code cite these by number. "Limits" in README.md has more on the exceptions.

1. **Stable weights.** A weight is called stable only after staying within tolerance for the whole required period.
2. **Crossings.** A new crossing begins only after the scale returns near zero, and is seen to stay there for the whole of `--clear`.
3. **Records.** The clerk gets one record for each crossing, and it is flagged if the truck never settled. The exception is a crossing that a stop or a kill loses before it could be saved.
4. **Delays.** A stalled listener never delays the others. A slow or failing disk delays nothing but the answers that wait for it.
5. **Silence.** A silent scale is reported as unavailable, and never by its last weight.
6. **Requests.** However long it was queued, a request about one truck is never answered with the next truck's weight, nor with that of any load that came after the deck had read light for `--clear`. Trucks with neither such a gap nor a silence between them count as one.
7. **An off-zero deck.** A crossing in which the deck was off zero never has a record that looks sound. Nor does one that began before such a deck was next seen clear, unless the adapter was restarted in between.
8. **A second adapter.** Starting one changes nothing that the first one says or records, unless its scale is one of the first one's ports, or one of its listeners replaces a link that the first one uses.
9. **Weighings.** Every weight that a trade port gets for a request for a stable weight is already in the clerk's file, under its own truck's crossing, even if the adapter is killed or loses power the next instant.
10. **Reweighing.** A record that isn't flagged `REWEIGHED` agrees with every weighing of its crossing.
11. **The grace.** A crossing that has ended gives an answer or a weighing only through its grace, and with exactly the weight in its record. It gets no grace if a light reading was followed by one that isn't light, since its truck's weight was last stable. A silence or the next crossing ends a grace for good.
12. **Links.** Through a kill and a restart, a listener's link never leads to another listener's port.
13. **Warnings.** Listeners are served, and records and weighings are filed, whether or not standard error can be written. Warnings never pile up without limit.

## Other rules

### Readings
- Readings that queued up before the adapter opened the scale are ignored.
- A stable weight keeps its value while the readings flicker within the tolerance of it, so that every listener and the record agree.
- A silence or a damaged line starts both `--settle` and `--clear` again. A pause that's shorter than `--silence` doesn't, and time in which the whole machine sleeps isn't counted.
- The time that a reading may have waited for the adapter counts toward `--silence`, and not toward `--settle` or `--clear`. So a hold-up of `--silence` is a silence. The trucks whose readings queued up meanwhile are flagged `INTERRUPTED`, and share one record unless `--clear` is 0.
- If the scale sends faster than the adapter reads, a reading can be a little older than it's taken to be.

### Crossings
- With `--clear 0s`, one reading near zero ends a crossing.
- Near zero is on both sides of zero. A scale that has drifted further than that ends no crossing until it's zeroed.
- A mere burst of noise that's shorter than `--silence` doesn't flag a crossing, even if it hides every line between two trucks.
- A small truck is flagged `INTERRUPTED` if part of its weight hovers at the edge of light, and is light for `--clear`.
- A stable load that's light, such as a little spilled rock, is never a crossing's weight.
- An adapter that's started again warns again of a deck that's still off zero.
- A truck that's on the deck when the adapter stops gets its record after the next start, with the time at which the deck was next seen clear.

### Requests
- An empty deck answers a request for a stable weight with "no truck", and one for the current weight with its stable zero.
- A new request replaces one that's still waiting for a stable weight, and the old one gets no answer.
- A waiting request is answered "no truck" once the load may be another truck, even within one crossing.
- For a request that lay unread, any silence may hide a truck's leaving, even on an empty deck.
- A request counts as sent once its port has all of it, and a queued one is taken to be as old as its queue. So a program that never lets its queue empty gets no later truck's stable weight or grace until it does.

### Weighings
- The 2 s that an answer may wait for the disk start when its weight is taken, and a repeat gets 2 s of its own.
- An answer that has waited for the disk has its weighing's weight, even if the truck has since moved or settled at another.
- A request for a stable weight makes its weighing even if another request comes right behind it, and replaces it.
- No weighing is a repeat of one from before a restart, or a silence in its crossing. A tailgater of exactly the same weight is a repeat, unless there was a gap of the kind that's flagged `INTERRUPTED`.
- After a restart in mid-crossing, the weighings of a port that's no longer a trade port count for `REWEIGHED`, even if no trade port is left, but not for the record's weight or for `MISSED`.

### The grace
- A request is within the grace if it's read before the grace is over. Its answer may then wait its 2 s for the disk, even beyond the grace.
- A request that may have been sent in a grace is about that grace's truck, so it gets "no truck" if it's read after the next crossing has begun.
- If `--clear` is longer than `--settle`, the empty deck settles before its crossing ends. Requests are answered "no truck" from then until the grace starts.
- A late answer doesn't wait for its crossing's record to be filed. If a kill loses the end of that crossing, it's recorded after the restart, and flagged `INTERRUPTED`.

### The clerk's files
- The state is saved five times a second while it changes, so a kill can lose the last 200 ms of a crossing.
- While the disk fails or stalls, the records and weighings wait in memory. A stop then logs them and exits with 1. A kill loses them, and so does a stop if the disk doesn't answer for 10 s.
- If writes to only one of the clerk's two files fail, the other is still written. If one of them hangs, or `state.json` can't be written, neither is.
- A failed write is tried again every 200 ms while a weighing is unfiled, and otherwise every 2 s.
- If the clerk moves a file while a line is being filed, or after the adapter died just then, the new file has that line too, under the same number.
- After a failed write or a crash, or if it has only its header, either file may be replaced by a copy of itself, to be sure that it's on the disk. Its lines wait until that's possible, or it's moved away. If it's moved just then without its lock, the new one has all of its lines.
- A damaged `state.json` stops the adapter from starting. Removing it starts the numbers again at 1.

### Ports and their links
- If a listener's terminal is full, it loses whole messages.
- The rest of a half-read message is kept however old it gets, so a program that stalls there finishes one old weight, and if it dies, the next one reads that rest first.
- Unread bytes are away for an instant in every `--keep`, so a slow reader that doesn't wait in `read` can find nothing in a port that was just ready.
- A program can't keep its port in exclusive mode, since that would outlast the program and lock it out.
- A program that hangs up its port, or makes reads or writes on it fail, finds a new one behind the same link. If that can't be made, the adapter exits.
- A program that turns on its port's echo sends each answer back as a request, as it would on a real serial line. One that reads the display by lines without translating CR can read nothing, and nothing is withdrawn from it.
- A dropped listener's link stays if it isn't in `.links`, as an older adapter's isn't, or if somebody has made it again. No port gets its terminal's number.
- The adapter doesn't start if a listener's link would be the one that `--scale` names.

### The scale's terminal
- A scale's pseudo-terminal is refused if its permissions were changed over 2 s after its link was made, just as if it were that much newer. Making the link again mends that.
- A scale that comes back is left for 650 ms to the adapter that had it, by any that has found it in use. So a second adapter can still get it if the first is held up for that long, or if it was started while the scale was away.
- Any program that holds an `flock` on the scale's terminal counts as another adapter. One that reads it without the lock, as an older adapter does, isn't noticed.

### Warnings
- While standard error is full, the latest 1,000 warnings wait, and a line before them says how many were lost. A stop drops those that there's still no room for. What the stop itself has to say may wait for room, after it has filed what it can.
- The runtime's own line about a path that it denies isn't queued, and can hold up the ports for 250 ms while standard error is full.
