#!/usr/bin/env python3
"""On a deck that doesn't return to zero, no ticket gets the next truck's weight."""
from rig import Port, Scale, adapter, load, weighings

scale = Scale(None)
with adapter(settle=3):
    # By the time that it answers, it has opened the scale.
    printer = Port("printer")
    assert printer.ask(b"W\r") == b"SCALE UNAVAILABLE "
    for mud in [250, -300]:
        scale.play(load(0, 1) + load(30000, 1))
        printer.send(b"P\r")
        scale.play(load(30000, 0.5) + load(mud, 2) + load(18000, 0.5))
        assert printer.has_input(0.2) and printer.read() == b"NO TRUCK          "
        scale.play(load(18000, 3.5))
        assert not printer.has_input()
        scale.play(load(0, 1))

assert weighings() == ["18000,30000,PARTIAL INTERRUPTED"] * 2, weighings()
