# Reviews

## 2027-01-08, at e808dbc
All of this was seen with the built program on real pseudo-terminals. Unless it says otherwise, a case has the default options, 20 readings a second, and `printer:ticket:trade yard:stock:request`, and begins and ends with zeros. A record is given as weight, peak and flags.

**Tried, and found right**
- 365 trucks with a grace and short thresholds, through 144 kills or stops, with both ports asking around the crossing's end and the clerk moving both files. Each had the right answers, one weighing and one record.
- `crossings.csv` cut short, emptied, saved with CR LF, made a pipe, and reached through a link. The records folder linked, moved and removed. A restart with a half-filed weighing in a file of two million lines.
- Times of 292 years for five options, a chain of links to the scale, a broken port, and the adapter's own port as its scale.

### Bugs, worst first
**1. A request that's queued behind others gets the next truck's weight.**
- Input A: 30000 kg for 4 s. Suspend the adapter (SIGSTOP). The printer sends `W` 32 times and then `P`. Play 30000 kg for 0.1 s, zeros for 0.6 s, and 18000 kg. Resume the adapter 0.1 s into that, and let the truck stand for 4 s.
- Input B: 30000 kg for 4 s. Suspend the adapter. Yard sends `SI` every 100 ms for 8 s and then `S`, all with that truck on the deck. Play 30000 kg for 1 s, zeros for 2 s and 18000 kg. Resume the adapter 1 s into that, and let the truck stand for 4 s.
- Input C, with no hold-up: 30000 kg for 4 s. The printer sends `W` 4000 times and then `P`, in one write, and reads every answer. Play 30000 kg for 0.5 s, zeros for 1 s, and 18000 kg for 5 s.
- Right: anything but the second truck's weight, such as "no truck". Each request was sent while the 30000 kg truck stood there. That's rule 6, and NOTES.md promises "no truck" to a request "if a truck may have left while it lay unread". Input A does get `NO TRUCK` with 31 `W`s.
- Seen: A and C get `GROSS     18.000 t`, and B gets `WS,+0018000`. A files `1,1,printer,18000`. C files `1,2,printer,18000`, and its records are `30000,30000,MISSED` and `18000,18000,`. It takes a program that asks again without waiting for its answer.

**2. A second adapter whose `--scale` is one of the first one's ports takes that port's answers.**
- Input: with one adapter running, start another with other folders and `--scale ports/yard`, by mistake or to chain them. Yard sends `SI` 40 times, and waits for each answer.
- Right: 40 answers, as without it. By rule 8, starting a second adapter changes nothing that the first one says.
- Seen: 22 answers. The second adapter says "the scale is connected", and neither warns.

**3. After a kill, a dropped listener's link leads to another listener's port.**
- Input: serve `gate:display:stream` and then the usual two. Kill the adapter, close the programs' ports, and start it again without `gate`. The gate's program opens `ports/gate`. 30000 kg stands for 4 s, and the printer sends `P`.
- Right: the printer gets its ticket, and the gate's program gets nothing, since each has "a serial port of their own".
- Seen: `ports/gate` and `ports/printer` lead to one terminal. The gate's program read first and got `GROSS     30.000 t`, and the printer got nothing.

**4. A `crossings.csv` that has only its header is replaced, though nothing has failed.**
- Input: the clerk empties the file down to its header, and follows it by a hard link or by keeping it open, as `tail -f` does. Three trucks cross.
- Right: all three records show there, as they do if the file began with a record in it. NOTES.md has the file replaced only "after a failed write or a crash".
- Seen: the hard link and the open file get just the first record, with no warning. The file that's now named `crossings.csv` has all three.

### For the owner to decide
The ticket, README.md or NOTES.md allows each of these, but each could hurt.

1. **With a grace, a tailgater that never settles is ticketed at the first truck's weight.** With `--grace 5s`: 30000 kg for 4 s with `P`, zeros for 0.3 s, and 18000 kg for 2 s with `P`. Both get `GROSS     30.000 t`. There's one weighing, and one record, `30000,30000,`. A shorter grace wouldn't help, since the second request is waiting when the crossing ends.
2. **A spill that isn't light hides trucks, with no warning.** 30000, 990, 18990, 990, 25990 and 990 kg, for 4 s each, make one record, `30000,30000,MISSED`, and the bare deck shows as `GROSS      0.990 t`. A spill of 1500 kg does the same. Only a smaller one is called off zero.
3. **Noise between two trucks gives a request the next one's weight.** 30000 kg for 1.7 s with `P`, 15 damaged lines, and 28000 kg for 3.5 s. The printer gets `GROSS     28.000 t`, and the one record is `28000,30000,`.
4. **A full standard error freezes the ports at the last weight.** With that pipe full and 30000 kg on the deck, the scale was unplugged. Five seconds later a stream still held `WS,+0030000`, and `SI` had no answer. Rule 5 makes no exception for this.
5. **A restart forgets that the deck is off zero.** 500 kg for 4 s, a restart, and at once 30500 kg with `P`. The record is `30500,30500,`. Rule 7 makes no exception for this.
6. **A half-read answer passes for a later truck's.** The printer reads one byte of its answer for 30000 kg and stalls. When it sends `P` for the next truck, of 18000 kg, what it reads first completes `GROSS     30.000 t`.
7. **A grace goes to a load that began no crossing.** With `--grace 10s`, after 30000 kg, a `P` gets `GROSS     30.000 t` while 900 kg stands on the deck. So does one after a silence of 6 s, which is an open question in NOTES.md.
8. **A ticket that's taken too early isn't flagged.** 26000 kg with `P`, and then 32000 kg, each for 4 s, are recorded as `26000,32000,`.
9. **On a trade port, `W` gives a ticket's very words with nothing filed.** With `weighings.csv` blocked, `P` and then `W` get one answer, `GROSS     30.000 t`, which a program could take for the answer to `P`.
10. **A port that can't be replaced stops every port.** With the ports folder removed, a program broke its own port, and the adapter logged why and exited with 1.
11. **A long `--clear` leaves a hole before the grace.** With `--clear 4s --grace 5s`, an `S` that's late by 1 s gets `WN,????????`, and a later one gets the weight.

### What's called proved
With these three slips in a scratch copy, all 228 claims were still proved, though scripts in `test/` failed. So README.md should call these steps only tested.
- `Listener.serve` sends the current weight in place of `NO TRUCK` and `NOT RECORDED`.
- `run_round` drops every damaged line and lost connection before the readings are weighed.
- `pass_on_and_serve` takes every request to be a minute old, which refuses good requests and closes the grace to them.

## 2027-01-08, at 7e3eb7f
A second look at the same code, so the findings above still stand. The setup and the way of giving a record are as above.

**Tried, and found right**
- 90 trucks with short thresholds, through 152 errors that `strace` put into writes, syncs, cuts and renames. Each ticket was filed before it was sent, and each truck had one weighing and one record.
- A write that stopped in mid-line, with the file then moved under its lock. Syncs of 200, 400 and 600 ms each, of which only the last gave `NOT RECORDED`. A backlog of 40,000 records, which was filed in 2 s.
- One processor, `nohup`, closed standard streams, a standard error that fails, and 200 trade ports asking at once. 1,500 readings a second for 80 s beside a waiting adapter, with no growth in memory or open files.
- Readings in 3-byte pieces with each line ending, ten kinds of odd line, and a file or a pipe as the scale. Seven odd states in `state.json`, and simulated loads from 1 kg to 9000000 kg.
- Not tried: a real power cut, a real serial port, a change of the clock, and a machine that sleeps.

### Bugs, worst first
**1. A dead scale's link, if it's relative or leads through another link, gets another scale's trucks billed.**
- Input: make `scale` with `ln -sr`, or as a link to the scale's own link. Serve for 4 s, and kill the scale, which leaves its link. A second later, start another weighbridge's scale, whose terminal gets the same number. 18000 kg stands on that one for 4 s, and the printer sends `P`. Then kill that scale too, open a new terminal as a login would, and type `ls` into it.
- Right: `SCALE UNAVAILABLE`, nothing filed, and the new terminal left alone, all as with a link straight to `/dev/pts/N`. By NOTES.md, a link isn't taken for the scale if the terminal was made over 2 s after it.
- Seen: "the scale is connected" each time. The printer got `GROSS     18.000 t`, and `1,1,printer,18000` and `18000,18000,` were filed. The new terminal's modes were changed, and the adapter ate the `ls`. `--scale /dev/pts/N` does the same, though NOTES.md promises nothing for that.

**2. After a kill and a restart with the same command line, a program that reconnects can land on another's port.**
- Input: serve `printer:ticket:trade gate:display:stream`, with 30000 kg on the deck. Kill the adapter. The printer's program is idle, and still has its dead port open. The gate's has closed its own, and tries to open `ports/gate` every 10 ms. Start the adapter again. 3.5 s later, the printer opens its port again and sends `P`.
- Right: the gate's program gets the display's stream, and the printer its ticket, since each has "a serial port of their own".
- Seen: the gate's program had the printer's terminal after 6 of 200 restarts, or 77 of 200 if it tried every 1 ms. It read `GROSS     30.000 t` and no stream, and the printer got nothing. Unlike bug 3 above, no listener was dropped, and both links look right afterward.

**3. A `crossings.csv` that hangs stops the tickets, though `weighings.csv` is fine.**
- Input A: after a first truck, another program takes a read lease on `crossings.csv` (`F_SETLEASE`, as a file server can), and doesn't give it up. 25000 kg and then 18000 kg stand for 4 s each, with `P` after that, and 2 s of zeros after each.
- Input B: two trucks in the same way, with no lease, but with the sync of the first one's record delayed for 12 s by `strace`.
- Right: both trucks get their tickets, as they do when `crossings.csv` fails at once. README.md says that "neither file holds up the other", and NOTES.md that "if only one of the clerk's two files can't be written, the other still is".
- Seen: the second truck gets `NOT RECORDED`, with nothing on standard error. Its lines are filed once the hang ends. If the adapter is killed first, in A, that truck has no weighing and no record after the restart.

**4. A program that dies with its output suspended locks its port for good.**
- Input: the printer's program calls `tcflow(fd, TCOOFF)` and is killed. With 30000 kg settled, a new one opens the port, makes it raw and writes `P` CR.
- Right: a ticket. By NOTES.md, a program that breaks its port "finds a new one behind the same link", and exclusive mode is ended just so that it can't outlast a program.
- Seen: the write was still blocked after 20 s, with the same terminal behind the link and no warning. The record is `30000,30000,MISSED`.

### For the owner to decide
README.md or NOTES.md allows each of these, or says nothing of it, but each could hurt.

1. **An overload leaves no mark on the record.** With `--grace 5s`: 40000 kg for 4 s, `OL,GS,+0061000kg` for 0.8 s, and 40000 kg for 0.2 s. The record is `40000,40000,MISSED`, and a late `S` gets 40000 kg. Plain readings of 61000 kg would make it `PARTIAL`, with no grace.
2. **The clerk never hears of a silence between crossings.** Ten seconds of it, in which a truck could cross, left nothing in the files or on standard error.
3. **Numbers are given twice, with no warning, if `state.json` is lost.** With it removed and both files left, `weighings.csv` got `1,1,printer,30000` and then `1,1,printer,18000`.
4. **A stop during a hung sync leaves a truck only in the log.** The record and the weighing were logged as "not filed", and the restart filed neither.
5. **A ticket that's read late is billed and never printed.** The printer sent `P` for a settled truck, and read 2.5 s later. It got nothing, but the weighing is filed, and the record has no flag.
6. **A program that polls while it waits never gets its weighing.** `P` on a moving truck, and then `W` every 500 ms, gives `GROSS     30.000 t` in the end, with nothing filed. The record says `MISSED`.
7. **Half a request outlasts its program and its truck.** One program sent `P` with no CR for 30000 kg, and closed the port. The next flushed the port and sent just CR, with 18000 kg on the deck. It got that ticket, which was filed. A stray XON before `P` gets `BAD REQUEST`.
8. **With a grace, an echoing display bills the next truck unasked.** On a `display:trade` port with echo on and `--grace 5s`, one `S` for 30000 kg also filed a weighing for the 18000 kg that came 2 s after it left.
9. **A little noise keeps every truck from settling, with no warning.** With one damaged line every 2.5 s, 30000 kg stood for 18 s and was recorded as `,30000,UNSETTLED`.
10. **One wrong digit makes a truck.** A single reading of 40000 kg on an empty deck was recorded as `,40000,UNSETTLED`, and ended the real truck's grace.
11. **A working scale can stay unavailable.** With the link moved to a new scale while the old terminal was open but silent, the adapter was still on the old one 8 s later, and logged nothing. A scale whose terminal had a `chmod` after 3 s is refused, with a message that blames the link's age.
12. **A flush doesn't always get rid of an old answer.** A program that left an answer unread, flushed its port and asked again got the old answer 10 times in 182, when `strace` delayed the adapter's writes by 30 ms. It never did in 243 tries at full speed.
13. **A listener takes over any link of its name that leads to a terminal, even a live one.** A second adapter's listener called `scale` replaced the first one's scale link, which its own `--scale` named through another link, and removed it on exit.
