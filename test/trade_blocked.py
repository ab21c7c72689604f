#!/usr/bin/env python3
"""While weighings.csv can't be written, only the answers that need it wait."""
import os
import time

from rig import Scale, logged, summaries, wait_for
from trade_rig import WEIGHINGS, adapter, drive, filed

scale = Scale()
with open("log", "w") as log, adapter(log) as (process, printer, stock, yard):
    os.mkdir(WEIGHINGS)
    drive(scale, 0, 1)
    drive(scale, 30000, 4)
    started = time.monotonic()
    printer.send(b"P\r")
    while not printer.has_input():
        asked = time.monotonic()
        assert yard.ask(b"S\r\n") == b"WS,+0030000"
        assert time.monotonic() - asked < 0.5 and asked - started < 3
    assert printer.read() == b"NOT RECORDED      " and time.monotonic() - started >= 2

    # The weighing still counts, so asking again is a repeat.
    os.rmdir(WEIGHINGS)
    assert printer.ask(b"P\r") == b"GROSS     30.000 t"
    assert filed() == ["1,1,printer,30000"], filed()
    drive(scale, 0, 1)

    # A record doesn't wait for its weighing, which a stop logs and leaves for the next start.
    os.remove(WEIGHINGS)
    os.mkdir(WEIGHINGS)
    drive(scale, 18000, 4)
    stock.send(b"S\r\n")
    drive(scale, 18000, 0.5)
    drive(scale, 0, 0.5)
    assert stock.read() == b"WN,????????"
    wait_for(lambda: summaries() == ["30000,30000,MISSED", "18000,18000,MISSED"])
    process.terminate()
    assert process.wait(20) == 1

[unfiled] = logged("not filed", log)
assert ",stock,18000" in unfiled, unfiled
os.rmdir(WEIGHINGS)
with adapter():
    wait_for(lambda: os.path.exists(WEIGHINGS))
assert filed() == ["2,2,stock,18000"], filed()
