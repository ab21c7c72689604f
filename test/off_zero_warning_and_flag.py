#!/usr/bin/env python3
"""A deck that's off zero is reported once each time, and its crossing's flag outlasts a restart."""
import os

from rig import Port, Scale, adapter, first_answer, load, logged, summaries

scale = Scale(None)
with open("log", "w") as log, adapter(settle=3, log=log):
    assert first_answer() == b"WU,????????"
    scale.play(load(0, 1))
    for kg in [200, 201, -201]:
        scale.play(load(kg, 4) + load(0, 1))
    warnings = logged("off zero", log)
    assert len(warnings) == 2 and " 201 kg" in warnings[0] and " -201 kg" in warnings[1], warnings
    assert summaries() == []

    scale.play(load(30000, 4) + load(250, 4) + load(0, 1))
    scale.play(load(30000, 4) + load(250, 4))

with adapter(settle=3):
    assert first_answer() == b"WU,????????"
    scale.play(load(0, 1))

assert summaries() == ["30000,30000,OFF_ZERO", "30000,30000,OFF_ZERO INTERRUPTED"], summaries()

# A truck that carries the mud away is flagged too. With no trade port, its ticket is no weighing.
with adapter(settle=3, listeners=["a,b:stock:request", "printer:ticket:request"]):
    assert first_answer("printer", "ticket") == b"SCALE UNAVAILABLE "
    printer = Port("printer")
    scale.play(load(0, 1) + load(250, 4) + load(30250, 4))
    assert printer.ask(b"P\r") == b"GROSS     30.250 t"
    scale.play(load(0, 1))

assert summaries()[2:] == ["30250,30250,OFF_ZERO"], summaries()
assert not os.path.exists("records/weighings.csv")
