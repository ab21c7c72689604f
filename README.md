# weighbridge

Shares one truck scale among old programs that each expect a serial port of their own. Each gets a Linux pseudo-terminal that speaks its format, as a stream or on request. The adapter decides when a weight has settled, and gives the clerk one record for each crossing, and every weight that a truck is billed by.

## Try it
Build it with `stet build`, which writes `tmp/main`. This takes about 35 seconds, in which one simulated truck stops to be weighed and another rolls through:

```sh
tmp/main simulate --ports run stop:32480 roll:18000 & scale=$!
tmp/main serve --scale run/scale --ports run --records run \
  printer:ticket:trade gate:display:stream stock:stock:request & adapter=$!

sleep 7                     # The first truck drives on.
printf 'P\r' > run/printer  # Ask for its stable weight,
head -n 1 run/printer       # which comes once it has settled.
sleep 22
cat run/weighings.csv run/crossings.csv
kill $adapter $scale
```

`serve` takes a `NAME:FORMAT:MODE` for each listener, and makes a link called NAME in the `--ports` folder. Give that link to the old program as its serial port, and run both as the same user. The ports stay open while the scale or a program comes and goes. `simulate` plays the events `stop:KG`, `roll:KG` and `silence`, or random traffic if it's given none. Both run until they're stopped.

A killed adapter leaves its links. The next one removes them before it opens any port, including those of listeners that are no longer named. It knows them by their second names in `.links` in the same folder, so that folder's disk has to allow hard links.

One adapter has the scale at a time, by an `flock` on its terminal. Another says once that the scale is in use, tells its listeners that it's unavailable, and connects within a second of the first one's end.

A scale that's killed leaves its link, and another terminal may get its number. So a pseudo-terminal that's over 2 s newer than the link that finally names it is neither read nor changed, until that link is made again. Links before that one don't matter. **A terminal that's named with no link of its own, as in `--scale /dev/pts/3`, can't be checked,** and whichever has that number is taken for the scale.

## Weighing
| What happens | When, by default | Options |
|-|-|-|
| A crossing begins | the deck was clear, and now reads 1000 kg or more | `--min-truck` |
| The weight is stable | the readings have stayed within 20 kg of each other for 3 s | `--tolerance`, `--settle` |
| The crossing ends | the deck has been within 200 kg of zero for 500 ms, in at least three readings | `--near-zero`, `--clear` |
| The scale is unavailable | no reading has come for 1 s | `--silence` |

A reading is *light* if it's near zero, or below `--min-truck` by more than the tolerance. The deck is *off zero* when it isn't clear, and has a stable weight that's light but not near zero. The adapter then writes a line on standard error, with "off zero" and the weight, and doesn't warn again until it has seen the deck clear. No weight is corrected.

The scale sends lines such as `ST,GS,+0032480kg`. Its own opinion of stability, `ST` or `US`, is ignored.

## Formats
| | `ticket` | `display` | `stock` |
|-|-|-|-|
| Ask for the current weight | `W` CR | ENQ | `SI` CR LF |
| Ask for a stable weight | `P` CR | `S` | `S` CR LF |
| A message is | 18 bytes, CR LF | STX, 9 bytes, CR | 11 bytes, CR LF |
| A truck has settled | `GROSS     32.480 t` | `S   32480` | `WS,+0032480` |
| Moving | `MOTION     9.005 t` | `M    9005` | `WM,+0009005` |
| Stable, with no truck | `EMPTY     -0.020 t` | `E     -20` | `WE,-0000020` |
| Unavailable | `SCALE UNAVAILABLE` | `U--------` | `WU,????????` |
| No truck to weigh | `NO TRUCK` | `N--------` | `WN,????????` |
| It didn't settle in time | `NOT SETTLED` | `T--------` | `WT,????????` |
| Its weighing wasn't filed in time | `NOT RECORDED` | `R--------` | `WR,????????` |
| Unknown request | `BAD REQUEST` | no answer | `W?,????????` |

A `stream` gets the current weight every 200 ms (`--interval`). On a `request` port, a request for a stable weight waits up to 15 s (`--patience`) for the truck that's on the deck. A message that's left unread for 1 to 2 s (`--keep`) is withdrawn, so that a program that stalls or starts late doesn't take old weights for new.

A request for a stable weight gets "no truck" if a truck may have left while it lay unread, however many others were ahead of it. It takes no weighing then, though it may still get its own truck's grace. Once the queue has gone, fresh requests are served as usual.

## Trade ports
A `trade` port is a `request` port for a program that bills by the weight. Its name may have only ASCII letters, digits, `-` and `_`. Where a `request` port would answer a request for a stable weight with a weight, a trade port takes a *weighing*, and answers only once that's safe on the disk, in `weighings.csv` in the `--records` folder.

```
weighing,crossing,time,listener,weight_kg
1,7,2027-01-08T09:30:12Z,printer,32480
```

- Weighings are numbered in the order taken, and simultaneous ones in the command line's order. The file may be moved away, just as `crossings.csv` may.
- A *repeat* has the weight of that port's last weighing, with no chance that the truck has changed since. It adds no line, and is answered as soon as its original is filed.
- An answer waits up to 2 s for the disk, whatever `--patience` is, and is then `NOT RECORDED`. Like any wait, it ends if the scale becomes unavailable, the truck may have left or a new request comes, but not if the truck merely moves. However it ends, the weighing counts, and is filed when the disk allows.

## Late requests
A driver may pull away just before Print is pressed. For `--grace` after a crossing ends, and until the next one begins, a request for a stable weight gets the weight in that crossing's record, in the usual message for a settled truck. So does a request for that truck that's still waiting when its crossing ends. The default is `0s`, which turns this off.

**The adapter can't tell a late request from one that's early for the next truck,** which would get the last truck's weight. So choose a grace that's shorter than the gap between trucks.

- A crossing gets no grace if its record has any flag but `MISSED`, or if the last weight at which the truck settled differs from the recorded one by more than the tolerance, as when it has shed load.
- Nor does it get one if, since the truck's weight was last stable, a light reading was followed by one that isn't light. That may be a tailgater, though the record doesn't show it. **A tailgater with no light reading before it can't be told from the first truck's axles,** so if it never settles, it can get that truck's weight.
- On a trade port, a late answer is a weighing or a repeat like any other, under the crossing that has ended. It waits for the disk as if the truck were still there, until the next crossing begins.
- A record is never changed, so it may say `MISSED` for a truck that was ticketed late. That ticket is in `weighings.csv`.
- Streams and requests for the current weight go by the deck alone. A silent scale is still unavailable, and a silence or a restart ends the grace for good.

## The clerk's records
`crossings.csv` in the `--records` folder gets a line as each truck leaves, with times in UTC. The clerk may move the file away, and the numbers go on in a new one. Moving it under its lock, as in `flock crossings.csv mv crossings.csv january.csv`, keeps a record that's being filed from getting into both. Leave `state.json` where it is.

```
crossing,arrived,left,weight_kg,peak_kg,flags
1,2027-01-07T09:30:04Z,2027-01-07T09:30:18Z,32480,33770,
2,2027-01-07T09:30:22Z,2027-01-07T09:30:27Z,,18720,UNSETTLED
```

A record goes by the trade ports that are named when its crossing ends. Its weight is the last weighing of the first of them, in the command line's order, that has one in the crossing. If none has, it's the heaviest stable weight.

- `UNSETTLED`: the truck never settled, so it has no weight.
- `PARTIAL`: the peak was over a quarter more than the weight, so it probably settled only with an axle off the deck.
- `REWEIGHED`: some weighing in the crossing differs from the recorded weight.
- `MISSED`: the truck settled, but some trade port had no weighing by the end of the crossing.
- `OFF_ZERO`: the deck was off zero during the crossing, or before it and wasn't seen clear in between, so the weight may be out, and the scale needs zeroing.
- `INTERRUPTED`: it may have been more than one truck. The scale was silent or the adapter was stopped for part of the crossing, or the deck read near zero or light between two loads that may have been `--clear` apart, and wasn't seen clear for all of that time.

## Limits
- **A spill that isn't light merges trucks, with no warning.** The deck never clears, so they all share one record.
- **An overload that's shorter than `--silence` leaves no flag.** The scale's overload lines count as damaged ones.
- **A load below `--min-truck` can get the last truck's grace,** since it begins no crossing of its own.
- **A restart forgets an off-zero deck.** A truck that drives on before the deck has settled again isn't flagged.
- **A wrong digit from the scale can't be noticed,** since its lines have no checksum.
- **A `crossings.csv` that hangs, rather than fails, makes later tickets `NOT RECORDED`.** A stop or a kill meanwhile can lose those trucks.
- **A `crossings.csv` with only its header is replaced** when the next record is filed, so a program that holds it open misses records. The same goes for `weighings.csv`.
- **A port that's left with its output suspended stays blocked,** even for the next program that opens it.
- **A second adapter whose scale is one of the first one's ports takes that port's answers.**
- **A listener replaces any terminal's link of its name** in the `--ports` folder, even a live one.

## What's proved, and what's only tested
The adapter works in *rounds*, normally no more than about 20 ms apart. Each reads the requests, then reads the scale, and then answers. The proofs hold for any readings, requests and thresholds. They allow for a reading to have come at any time since the last round began. A pause that's shorter than `--silence` counts as no break, and time in which the whole machine sleeps isn't counted.

The proofs are about what the adapter decides. The rules below also rest on these steps, which are only tested:
- That each round reads all that the scale has sent. If the scale sends faster than that, a reading can be a few rounds older than it's taken to be.
- That every reading, damaged line and lost connection is handed on to the code that weighs.
- That the message sent to a listener is the answer that was chosen for it.
- That rounds keep coming.

**Stable weights**
- Proved: a weight is called stable only if the readings stayed within the tolerance for the whole period, with no silence, damaged line or lost connection among them. Readings that are known to have done so are always found stable. Only a truck's stable weight is sent with the word or letter for one. A line of the wrong length is never taken for a weight.
- Only tested: cutting the scale's bytes into lines, and reading their digits. The format has no checksum, so nothing can notice a digit that turns into another.

**Crossings**
- Proved: a crossing begins only after the last one has ended. It ends exactly when the deck has been seen near zero for the whole of `--clear`, with no silence or damaged line in that time, and in at least three readings unless `--clear` is 0.
- Proved: it keeps the heaviest stable weight of a truck during it, which never falls. Its peak is its highest reading. It's flagged `INTERRUPTED` exactly if it may have had a silence, or a load came after the deck may have been near zero or light for `--clear`. The flag stays into the record.
- Proved: it's flagged `OFF_ZERO` exactly if the deck was off zero during it, or had been since the adapter started and last saw it clear.
- Only tested: that a crossing is taken up again after a restart, with its flags and weighings, and that the warning is written once each time that the deck goes off zero.

**The clerk's records**
- Proved: a record is made exactly when a crossing ends, and joins a list of those waiting for the disk, once. Records leave that list oldest first, and only as many as a write has just filed and synced. Unless the disk has failed, the adapter goes on writing until every record that it has found in the list is filed. The line of a truck that never settled says `UNSETTLED`, that of a crossing that was off zero says `OFF_ZERO`, and that of an interrupted crossing says `INTERRUPTED`.
- Proved: a record's weight is the last weighing of the first trade port that has one, or else the heaviest stable weight. It has the flag `REWEIGHED` exactly if any weighing of its crossing differs from that, and its line then says so. It has the flag `MISSED` exactly if the truck settled and a trade port had no weighing when the crossing ended.
- Checked as it runs: that the list still holds as many records as were just written.
- Only tested: that these steps add up to exactly one line for each crossing, through simulated crashes, power cuts and disk errors, trucks that leave during a write, and a real kill. So are how soon a new record is seen, the rest of the line, `PARTIAL`, taking the trade ports from the command line, finding which lines the file already has, and mending or copying it after a failed write. A file that's moved at the wrong moment can share a line with the next, as NOTES.md says.

**Weighings**
- Proved: a trade port takes a weighing exactly where a request port would be given the stable weight that it asked for, unless it's a repeat. Each gets the next number, and joins a waiting list once, and its crossing too unless it's late. Weighings leave that list oldest first, and only as many as a write has just filed and synced, after `state.json` was saved with them.
- Proved: a trade port's request for a stable weight gets no weight but that of the port's last weighing. That weighing has left the list as filed, and is of the truck that's on the deck or has the grace.
- Checked as it runs: that the list still holds as many weighings as were just written.
- Checked by the compiler: serving the listeners never touches the disk.
- Only tested: that these steps add up to one line for each weighing, under its own crossing, which is there before its answer and outlasts simulated crashes, power cuts and disk errors, and a real kill. So are the line's text, the order of simultaneous weighings, how soon one is filed, that neither file holds up the other, and the check of a port's name.

**Stalled listeners**
- Proved: each round serves every listener, even if another's terminal has failed.
- Checked by the compiler: reading from the listeners and serving them use only a short list of operations, whose reads and writes never wait.
- Proved: every message has its format's width and ending, and is queued whole or not at all. When old messages are withdrawn, just the recent ones are kept, whole, and the rest of any that's half read.
- Only tested: that a real terminal hands its unread messages back intact, how soon they're withdrawn, a stream's pace, replacing a broken terminal, and how quickly the others are served beside a stalled or flooding listener or a slow disk. If a broken terminal can't be replaced, the adapter exits.

**A silent scale**
- Proved: the scale is called unavailable exactly when the last reading may be `--silence` old, and no message is then made from any weight. Messages that were sent earlier can still be read until they're withdrawn.
- Only tested: the words and digits of the three formats, reconnecting to the scale, and telling a dead scale's link by its age.

**Unread warnings**
- Checked by the compiler: the code that serves the listeners, and that files for the clerk until a stop, only queues its warnings, for another thread to write.
- Proved: that queue never holds more than 1,000.
- Only tested: that they're written in order once there's room, and that a full pipe, a full socket or a paused terminal holds up neither a ticket nor a clean stop. The runtime's own line about a path that it denies isn't queued, and waits up to 250 ms for room.

**A second adapter**
- Proved: an adapter takes the scale's lock before it sets the terminal's modes, discards what has queued up there, or counts as connected.
- Only tested: that every path leads to the same lock, that it's held for as long as the connection, how soon another adapter takes over, and which one gets a scale that comes back.

**Links after a kill**
- Proved: a starting adapter opens no port until it has cleared away the listeners' old links, and gives no listener a terminal that it had found named by a link in the folder.
- Only tested: finding those links and telling them from other people's, through real kills with programs that keep trying them.

**Requests**
- Proved: apart from a grace, a request for a stable weight is tied to the truck that's on the deck when it's *read*, or to none if it was found, while the request lay unread, that a truck may have left. What a round finds in its first 20 ms counts as older than a request that's new in the next. It gets no weight but that truck's stable one. It gets none if, while it waits, the crossing ends or has a gap of the kind that's flagged `INTERRUPTED`.
- Proved: a waiting request gets that weight in the first round that shows it, or on a trade port, that finds it filed. No request is answered twice, and none waits beyond the first round after its deadline.
- Proved: a listener's requests keep the age of the first of them until its terminal is found empty or broken. A crossing's end, a gap and a silence all count as a truck's leaving, and so does the end of a grace, once the next crossing has begun.
- Only tested: that these steps add up, so that a queued request never gets the next truck's weight. A request counts as sent once the terminal has all of it, since the adapter can't see one that's still inside its program.
- Only tested: recognizing the requests in a listener's bytes, and that a fresh request isn't refused as being about an earlier truck, in a grace or not.

**Late requests**
- Proved: a crossing gets a grace exactly if `--grace` is more than 0, its record has no flag but `MISSED`, the truck last settled within the tolerance of the recorded weight, and no light reading since then was followed by one that isn't light. The grace offers just the recorded weight, which agrees with every weighing in the crossing, and it's gone for good as soon as the next crossing begins or there may have been a silence.
- Proved: while the scale is available, a new request for a stable weight on a request port gets the grace's weight exactly if it's read within `--grace` of the crossing's end, and isn't refused as being about an earlier truck. One that was waiting gets it only if it's about the same truck. A late answer on any port has the grace's weight, or that of the same truck's weighing that it was already waiting for.
- Only tested: that these steps add up to the weight on the record's line, and that an adapter without `--grace` says and records all that it did before it had the option.

The scripts in `test/` run the built program on real pseudo-terminals. The two for a slow disk need `strace`, and are skipped without it.
