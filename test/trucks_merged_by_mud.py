#!/usr/bin/env python3
"""On a muddy deck, no ticket gets the next truck's weight, and no shared record looks sound."""
from rig import Port, Scale, adapter, first_answer, load, logged, summaries

scale = Scale(None)
with open("log", "w") as log, adapter(settle=3, log=log):
    assert first_answer("printer", "ticket") == b"SCALE UNAVAILABLE "
    printer = Port("printer")
    for mud in [250, -300]:
        scale.play(load(0, 1) + load(30000, 1))
        printer.send(b"P\r")
        scale.play(load(30000, 0.5) + load(mud, 2) + load(18000, 0.5))
        assert printer.has_input(0.2) and printer.read() == b"NO TRUCK          "
        scale.play(load(18000, 3.5))
        assert not printer.has_input()
        scale.play(load(0, 1))
    assert not logged("off zero", log)

    for kg in [32480, 18000, 25000]:
        scale.play(load(kg, 4) + load(250, 4))
        assert printer.ask(b"W\r") == b"EMPTY      0.250 t"
    scale.play(load(0, 1))

assert summaries() == [
    "18000,30000,PARTIAL INTERRUPTED",
    "18000,30000,PARTIAL INTERRUPTED",
    "32480,32480,OFF_ZERO INTERRUPTED",
], summaries()
[warning] = logged("off zero", log)
assert " 250 kg" in warning, warning
