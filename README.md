# weighbridge

A quarry's weighbridge, which is a scale for whole trucks, has one output, but the ticket printer, the gate display and the stock program each want it. This adapter reads the scale and gives each of those *listeners* a serial port of its own, which is a Linux pseudo-terminal that speaks its format.

The adapter also decides when a truck's weight has settled. It keeps two files for the clerk: one with a *record* of each truck's *crossing* of the deck, and one with every weight that a truck was billed by.

## Try it
Run this from the project's top folder. It builds the program, and then takes about 30 seconds, in which one simulated truck stops to be weighed and another rolls through.

```sh
stet build                  # This writes tmp/main.
tmp/main simulate --ports run stop:32480 roll:18000 & scale=$!
tmp/main serve --scale run/scale --ports run --records run \
  printer:ticket:trade gate:display:stream stock:stock:request & adapter=$!

sleep 7                     # The first truck drives on.
printf 'P\r' > run/printer  # Ask for its stable weight,
head -n 1 run/printer       # which comes once it has settled.
sleep 22
cat run/weighings.csv run/crossings.csv
kill $adapter $scale
```

You'll see a ticket such as `GROSS     32.480 t`, and then one weighing and two records. The second record is flagged `UNSETTLED`, because that truck never stopped. The simulated scale flickers, so the weights vary a little from run to run.

`serve` runs the adapter. It takes a `NAME:FORMAT:MODE` for each listener, where the format is `ticket`, `display` or `stock`, and the mode is `stream`, `request` or `trade`. It makes a link called NAME in the `--ports` folder. Give that link to the old program as its serial port, and run both as the same user. The ports stay open while the scale or a program comes and goes.

`simulate` stands in for the scale. It plays the events `stop:KG`, `roll:KG` and `silence`, or random traffic if it's given none. Both commands run until they're stopped, and list their options with `--help`.

## Weighing
| What happens | When, by default | Options |
|-|-|-|
| A crossing begins | the deck was clear, and now reads 1000 kg or more | `--min-truck` |
| The weight is stable | the readings have stayed within 20 kg of each other for 3 s | `--tolerance`, `--settle` |
| The crossing ends | the deck has been within 200 kg of zero for 500 ms, in at least three readings | `--near-zero`, `--clear` |
| The scale is unavailable | no reading has come for 1 s | `--silence` |

A reading is *light* if it's near zero, or below `--min-truck` by more than the tolerance. The deck is *off zero* when it isn't clear, and has a stable weight that's light but not near zero. The adapter then writes a line on standard error, with "off zero" and the weight, and doesn't warn again until it has seen the deck clear. No weight is corrected.

The scale sends lines such as `ST,GS,+0032480kg`. Its own opinion of stability, `ST` or `US`, is ignored.

## Formats
| | `ticket` | `display` | `stock` |
|-|-|-|-|
| Ask for the current weight | `W` CR | ENQ | `SI` CR LF |
| Ask for a stable weight | `P` CR | `S` | `S` CR LF |
| A message is | 18 bytes, CR LF | STX, 9 bytes, CR | 11 bytes, CR LF |
| A truck has settled | `GROSS     32.480 t` | `S   32480` | `WS,+0032480` |
| Moving | `MOTION     9.005 t` | `M    9005` | `WM,+0009005` |
| Stable, with no truck | `EMPTY     -0.020 t` | `E     -20` | `WE,-0000020` |
| Unavailable | `SCALE UNAVAILABLE` | `U--------` | `WU,????????` |
| No truck to weigh | `NO TRUCK` | `N--------` | `WN,????????` |
| It didn't settle in time | `NOT SETTLED` | `T--------` | `WT,????????` |
| Its weighing wasn't filed in time | `NOT RECORDED` | `R--------` | `WR,????????` |
| Unknown request | `BAD REQUEST` | no answer | `W?,????????` |

A `stream` gets the current weight every 200 ms (`--interval`). On a `request` port, a request for a stable weight waits up to 15 s (`--patience`) for the truck that's on the deck. A message that's left unread for 1 to 2 s (`--keep`) is withdrawn, so that a program that stalls or starts late doesn't take old weights for new.

A request for a stable weight gets "no truck" if a truck may have left while it lay unread, however many others were ahead of it. It takes no weighing then, though it may still get its own truck's grace. Once the queue has gone, fresh requests are served as usual.

## Trade ports
A `trade` port is a `request` port for a program that bills by the weight. Its name may have only ASCII letters, digits, `-` and `_`. Where a `request` port would answer a request for a stable weight with a weight, a trade port takes a *weighing*, and answers only once that's safe on the disk, in `weighings.csv` in the `--records` folder.

```
weighing,crossing,time,listener,weight_kg
1,7,2027-01-08T09:30:12Z,printer,32480
```

- Weighings are numbered in the order taken, and simultaneous ones in the command line's order. The file may be moved away, just as `crossings.csv` may.
- A *repeat* has the weight of that port's last weighing, with no chance that the truck has changed since. It adds no line, and is answered as soon as its original is filed.
- An answer waits up to 2 s for the disk, whatever `--patience` is, and is then `NOT RECORDED`. Like any wait, it ends if the scale becomes unavailable, the truck may have left or a new request comes, but not if the truck merely moves. However it ends, the weighing counts, and is filed when the disk allows.

## Late requests
A driver may pull away just before Print is pressed. For `--grace` after a crossing ends, and until the next one begins, a request for a stable weight gets the weight in that crossing's record, in the usual message for a settled truck. So does a request for that truck that's still waiting when its crossing ends. The default is `0s`, which turns this off.

**The adapter can't tell a late request from one that's early for the next truck,** which would get the last truck's weight. So choose a grace that's shorter than the gap between trucks.

- A crossing gets no grace if its record has any flag but `MISSED`, or if the last weight at which the truck settled differs from the recorded one by more than the tolerance, as when it has shed load.
- Nor does it get one if, since the truck's weight was last stable, a light reading was followed by one that isn't light. That may be a tailgater, though the record doesn't show it. **A tailgater with no light reading before it can't be told from the first truck's axles,** so if it never settles, it can get that truck's weight.
- On a trade port, a late answer is a weighing or a repeat like any other, under the crossing that has ended. It waits for the disk as if the truck were still there, until the next crossing begins.
- A record is never changed, so it may say `MISSED` for a truck that was ticketed late. That ticket is in `weighings.csv`.
- Streams and requests for the current weight go by the deck alone. A silent scale is still unavailable, and a silence or a restart ends the grace for good.

## The clerk's records
`crossings.csv` in the `--records` folder gets a line as each truck leaves, with times in UTC. The clerk may move the file away, and the numbers go on in a new one. Moving it under its lock, as in `flock crossings.csv mv crossings.csv january.csv`, keeps a record that's being filed from getting into both. Leave `state.json` where it is.

```
crossing,arrived,left,weight_kg,peak_kg,flags
1,2027-01-07T09:30:04Z,2027-01-07T09:30:18Z,32480,33770,
2,2027-01-07T09:30:22Z,2027-01-07T09:30:27Z,,18720,UNSETTLED
```

A record goes by the trade ports that are named when its crossing ends. Its weight is the last weighing of the first of them, in the command line's order, that has one in the crossing. If none has, it's the heaviest stable weight.

- `UNSETTLED`: the truck never settled, so it has no weight.
- `PARTIAL`: the peak was over a quarter more than the weight, so it probably settled only with an axle off the deck.
- `REWEIGHED`: some weighing in the crossing differs from the recorded weight.
- `MISSED`: the truck settled, but some trade port had no weighing by the end of the crossing.
- `OFF_ZERO`: the deck was off zero during the crossing, or before it with no clear deck or restart in between, so the weight may be out, and the scale needs zeroing.
- `INTERRUPTED`: it may have been more than one truck. The scale was silent or the adapter was stopped for part of the crossing, or the deck read near zero or light between two loads that may have been `--clear` apart, and wasn't seen clear for all of that time.

## Restarts and second adapters
A killed adapter leaves its links. The next one removes them before it opens any port, including those of listeners that are no longer named. It knows them by their second names in `.links` in the same folder, so that folder's disk has to allow hard links.

One adapter has the scale at a time, by an `flock` on its terminal. Another says once that the scale is in use, tells its listeners that it's unavailable, and connects within a second of the first one's end.

A scale that's killed leaves its link, and another terminal may get its number. So a pseudo-terminal that's over 2 s newer than the link that finally names it is neither read nor changed, until that link is made again. Links before that one don't matter. **A terminal that's named with no link of its own, as in `--scale /dev/pts/3`, can't be checked,** and whichever has that number is taken for the scale.

## Limits
- **A spill that isn't light merges trucks, with no warning.** The deck never clears, so they all share one record.
- **An overload that's shorter than `--silence` leaves no flag.** The scale's overload lines count as damaged ones.
- **A load below `--min-truck` can get the last truck's grace,** since it begins no crossing of its own.
- **A restart forgets an off-zero deck.** A truck that drives on before the deck has settled again isn't flagged.
- **A wrong digit from the scale can't be noticed,** since its lines have no checksum.
- **A `crossings.csv` that hangs, rather than fails, makes later tickets `NOT RECORDED`.** A stop or a kill meanwhile can lose those trucks.
- **A `crossings.csv` with only its header is replaced** when the next record is filed, so a program that holds it open misses records. The same goes for `weighings.csv`.
- **A port that's left with its output suspended stays blocked,** even for the next program that opens it.
- **A second adapter whose scale is one of the first one's ports takes that port's answers.**
- **A listener replaces any terminal's link of its name** in the `--ports` folder, even a live one.

NOTES.md has the finer rules.

## What's proved, and what's only tested
The proofs are about what the adapter decides, from the readings and requests that reach it. These are **proved**, whatever those are and however the thresholds are set:
- A weight is called stable only if the readings stayed within the tolerance for the whole of `--settle`, with no silence or damaged line among them.
- A crossing begins only after the last one has ended, and ends only when the deck has been near zero for the whole of `--clear`. Its end makes exactly one record.
- A record is given the weight and the flags that are described above, apart from `PARTIAL` and what's carried over a restart.
- A scale that has been silent for `--silence` is called unavailable, and no new message then has a weight.
- A request for a stable weight gets no weight but that of the truck that was on the deck, or had the grace, when the request was read. Trucks that follow too closely to be flagged `INTERRUPTED` count as one.
- On a trade port, it gets that weight only once its weighing counts as filed, which takes a successful write and sync.
- A grace has the weight of its crossing's record, and a silence or the next crossing ends it.
- Each listener gets its turn, and answering it never waits for a stalled program or for the disk.

These are **only tested**:
- The scale's lines and the listeners' requests are read correctly and promptly, and each listener is sent the answer that was chosen for it, with the right digits.
- Each record and each weighing reaches its file once, with the right text, through restarts, kills, and simulated power cuts and disk errors.
- `PARTIAL` is set correctly, and a crossing is taken up again after a restart.
- A request that's queued behind many others doesn't get the next truck's weight.
- Streams keep their pace, old messages are withdrawn on time, and a flooding listener, a slow disk or a full standard error doesn't hold up the other answers.
- The adapter reconnects to its scale, replaces a broken port, clears up after a kill, keeps out of another adapter's way and writes its warnings.

## Working on it
`stet prove --thorough` checks the proofs, and `stet test --thorough --scripts` runs the tests. The scripts in `test/` run the built program on real pseudo-terminals, by way of `test/rig.py`. The two for a slow disk need `strace`, and are skipped without it.

In `src/`, start with `adapter.stet`, whose loop joins the other modules:
- `scale` reads the scale, and `bridge` passes each reading through `gaps`, `steadiness`, `zero_error`, `crossings`, `trucks` and `grace`.
- `listeners` serves each port from the bridge's `views`, and `requests` chooses its answers and takes its weighings.
- `clerk` gets the records and the weighings to the disk, through `record_file`.
- `main` reads the command line, `threads` starts the work, and `ports` makes and removes the listeners' links.
