#!/usr/bin/env python3
"""A second adapter takes nothing from the scale until the first has gone."""
import os
import time

from rig import Port, Scale, adapter, first_answer, kill, load, logged, summaries, wait_for

scale = Scale(None)
with adapter(settle=3) as first, open("log", "w") as log:
    assert first_answer() == b"WU,????????"
    with adapter(scale=os.readlink("scale"), settle=3, log=log, folder="second"):
        stock = Port("stock", folder="second")
        scale.play(load(0, 1) + load(32480, 4) + load(0, 1.2) + load(18000, 4) + load(0, 1))
        scale.kg = 0
        answer = stock.ask(b"SI\r\n")
        assert answer == b"WU,????????", answer
        wait_for(lambda: summaries() == ["32480,32480,", "18000,18000,"])

        kill(first)
        wait_for(lambda: logged("the scale is connected", log), 1)
        time.sleep(4)
        assert stock.ask(b"SI\r\n") == b"WE,+0000000"

assert len(logged("the scale is in use", log)) == 1
assert not os.path.exists("second/records/crossings.csv")
