# Reviews

## 2027-01-08, at e808dbc
All of this was seen with the built program on real pseudo-terminals. Unless it says otherwise, a case has the default options, 20 readings a second, and `printer:ticket:trade yard:stock:request`, and begins and ends with zeros. A record is given as weight, peak and flags.

**Tried, and found right**
- 365 trucks with a grace and short thresholds, through 144 kills or stops, with both ports asking around the crossing's end and the clerk moving both files. Each had the right answers, one weighing and one record.
- `crossings.csv` cut short, emptied, saved with CR LF, made a pipe, and reached through a link. The records folder linked, moved and removed. A restart with a half-filed weighing in a file of two million lines.
- Times of 292 years for five options, a chain of links to the scale, a broken port, and the adapter's own port as its scale.

### Bugs, worst first
**1. A request that's queued behind others gets the next truck's weight.**
- Input A: 30000 kg for 4 s. Suspend the adapter (SIGSTOP). The printer sends `W` 32 times and then `P`. Play 30000 kg for 0.1 s, zeros for 0.6 s, and 18000 kg. Resume the adapter 0.1 s into that, and let the truck stand for 4 s.
- Input B: 30000 kg for 4 s. Suspend the adapter. Yard sends `SI` every 100 ms for 8 s and then `S`, all with that truck on the deck. Play 30000 kg for 1 s, zeros for 2 s and 18000 kg. Resume the adapter 1 s into that, and let the truck stand for 4 s.
- Input C, with no hold-up: 30000 kg for 4 s. The printer sends `W` 4000 times and then `P`, in one write, and reads every answer. Play 30000 kg for 0.5 s, zeros for 1 s, and 18000 kg for 5 s.
- Right: anything but the second truck's weight, such as "no truck". Each request was sent while the 30000 kg truck stood there. That's rule 6, and NOTES.md promises "no truck" to a request "if a truck may have left while it lay unread". Input A does get `NO TRUCK` with 31 `W`s.
- Seen: A and C get `GROSS     18.000 t`, and B gets `WS,+0018000`. A files `1,1,printer,18000`. C files `1,2,printer,18000`, and its records are `30000,30000,MISSED` and `18000,18000,`. It takes a program that asks again without waiting for its answer.

**2. A second adapter whose `--scale` is one of the first one's ports takes that port's answers.**
- Input: with one adapter running, start another with other folders and `--scale ports/yard`, by mistake or to chain them. Yard sends `SI` 40 times, and waits for each answer.
- Right: 40 answers, as without it. By rule 8, starting a second adapter changes nothing that the first one says.
- Seen: 22 answers. The second adapter says "the scale is connected", and neither warns.

**3. After a kill, a dropped listener's link leads to another listener's port.**
- Input: serve `gate:display:stream` and then the usual two. Kill the adapter, close the programs' ports, and start it again without `gate`. The gate's program opens `ports/gate`. 30000 kg stands for 4 s, and the printer sends `P`.
- Right: the printer gets its ticket, and the gate's program gets nothing, since each has "a serial port of their own".
- Seen: `ports/gate` and `ports/printer` lead to one terminal. The gate's program read first and got `GROSS     30.000 t`, and the printer got nothing.

**4. A `crossings.csv` that has only its header is replaced, though nothing has failed.**
- Input: the clerk empties the file down to its header, and follows it by a hard link or by keeping it open, as `tail -f` does. Three trucks cross.
- Right: all three records show there, as they do if the file began with a record in it. NOTES.md has the file replaced only "after a failed write or a crash".
- Seen: the hard link and the open file get just the first record, with no warning. The file that's now named `crossings.csv` has all three.

### For the owner to decide
The ticket, README.md or NOTES.md allows each of these, but each could hurt.

1. **With a grace, a tailgater that never settles is ticketed at the first truck's weight.** With `--grace 5s`: 30000 kg for 4 s with `P`, zeros for 0.3 s, and 18000 kg for 2 s with `P`. Both get `GROSS     30.000 t`. There's one weighing, and one record, `30000,30000,`. A shorter grace wouldn't help, since the second request is waiting when the crossing ends.
2. **A spill that isn't light hides trucks, with no warning.** 30000, 990, 18990, 990, 25990 and 990 kg, for 4 s each, make one record, `30000,30000,MISSED`, and the bare deck shows as `GROSS      0.990 t`. A spill of 1500 kg does the same. Only a smaller one is called off zero.
3. **Noise between two trucks gives a request the next one's weight.** 30000 kg for 1.7 s with `P`, 15 damaged lines, and 28000 kg for 3.5 s. The printer gets `GROSS     28.000 t`, and the one record is `28000,30000,`.
4. **A full standard error freezes the ports at the last weight.** With that pipe full and 30000 kg on the deck, the scale was unplugged. Five seconds later a stream still held `WS,+0030000`, and `SI` had no answer. Rule 5 makes no exception for this.
5. **A restart forgets that the deck is off zero.** 500 kg for 4 s, a restart, and at once 30500 kg with `P`. The record is `30500,30500,`. Rule 7 makes no exception for this.
6. **A half-read answer passes for a later truck's.** The printer reads one byte of its answer for 30000 kg and stalls. When it sends `P` for the next truck, of 18000 kg, what it reads first completes `GROSS     30.000 t`.
7. **A grace goes to a load that began no crossing.** With `--grace 10s`, after 30000 kg, a `P` gets `GROSS     30.000 t` while 900 kg stands on the deck. So does one after a silence of 6 s, which is an open question in NOTES.md.
8. **A ticket that's taken too early isn't flagged.** 26000 kg with `P`, and then 32000 kg, each for 4 s, are recorded as `26000,32000,`.
9. **On a trade port, `W` gives a ticket's very words with nothing filed.** With `weighings.csv` blocked, `P` and then `W` get one answer, `GROSS     30.000 t`, which a program could take for the answer to `P`.
10. **A port that can't be replaced stops every port.** With the ports folder removed, a program broke its own port, and the adapter logged why and exited with 1.
11. **A long `--clear` leaves a hole before the grace.** With `--clear 4s --grace 5s`, an `S` that's late by 1 s gets `WN,????????`, and a later one gets the weight.

### What's called proved
With these three slips in a scratch copy, all 228 claims were still proved, though scripts in `test/` failed. So README.md should call these steps only tested.
- `Listener.serve` sends the current weight in place of `NO TRUCK` and `NOT RECORDED`.
- `run_round` drops every damaged line and lost connection before the readings are weighed.
- `pass_on_and_serve` takes every request to be a minute old, which refuses good requests and closes the grace to them.
