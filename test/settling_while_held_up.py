#!/usr/bin/env python3
"""The time that readings wait for the adapter counts toward neither --settle nor --clear."""
from rig import Scale, adapter, first_answer, line, load, records, stopped


def start():
    assert first_answer() == b"WU,????????"
    scale.play(load(0, 0.5))


# These hold-ups are too short to be silences.
scale = Scale(None)
with adapter("--silence", "3s", "--clear", "1s", settle=3) as process:
    start()

    # These stand still for little more than half of the period, in up to several reads of lines.
    for count in [2, 300, 600]:
        scale.play(load(30000, 1.5))
        with stopped(process):
            scale.play([line(30000) * count] + load(20000, 1.6))
        scale.play(load(0, 2))

    # This one has three stray zeros.
    scale.play(load(18000, 0.5) + load(0, 0.05))
    with stopped(process):
        scale.play(load(0, 0.1) + load(18000, 1.1))
    scale.play(load(18000, 0.5) + load(0, 2))

    # The deck clears between these two, but nothing shows for how long.
    scale.play(load(18000, 0.5))
    with stopped(process):
        scale.play(load(0, 1.2) + load(9000, 0.1))
    scale.play(load(9000, 0.5) + load(0, 2))

assert records() == [
    ("1", "", "UNSETTLED"),
    ("2", "", "UNSETTLED"),
    ("3", "", "UNSETTLED"),
    ("4", "", "UNSETTLED INTERRUPTED"),
    ("5", "", "UNSETTLED INTERRUPTED"),
], records()

# This one settles with an axle off the deck, and is weighed and leaves during a long hold-up.
with adapter("--clear", "0s") as process:
    start()
    scale.play(load(26000, 2))
    with stopped(process):
        scale.play(load(30000, 1.2) + load(0, 0.3))
    scale.play(load(0, 1))

assert records()[5:] == [("6", "26000", "INTERRUPTED")], records()
