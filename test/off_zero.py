#!/usr/bin/env python3
"""A deck that's off zero is reported once each time, and its crossing's flag outlasts a restart."""
from rig import Port, Scale, adapter, load, logged, summaries

scale = Scale(None)
with open("log", "w") as log, adapter(settle=3, log=log):
    # By the time that it answers, it has opened the scale.
    assert Port("stock").ask(b"SI\r\n") == b"WU,????????"
    scale.play(load(0, 1))
    for kg in [200, 201, -201]:
        scale.play(load(kg, 4) + load(0, 1))
    warnings = logged("off zero", log)
    assert len(warnings) == 2 and " 201 kg" in warnings[0] and " -201 kg" in warnings[1], warnings
    assert summaries() == []

    scale.play(load(30000, 4) + load(250, 4) + load(0, 1))
    scale.play(load(30000, 4) + load(250, 4))

with adapter(settle=3):
    assert Port("stock").ask(b"SI\r\n") == b"WU,????????"
    scale.play(load(0, 1))

assert summaries() == ["30000,30000,OFF_ZERO", "30000,30000,OFF_ZERO INTERRUPTED"], summaries()
