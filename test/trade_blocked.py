#!/usr/bin/env python3
"""While weighings.csv can't be written, only the answers that need it wait."""
import os
import time

from rig import TWO_TRADE_PORTS, WEIGHINGS, logged, open_site, summaries, wait_for, weighings

with open("log", "w") as log, open_site(listeners=TWO_TRADE_PORTS, log=log) as site:
    os.mkdir(WEIGHINGS)
    site.drive(0, 1)
    site.drive(30000, 4)
    started = time.monotonic()
    site.printer.send(b"P\r")
    while not site.printer.has_input():
        asked = time.monotonic()
        assert site.yard.ask(b"S\r\n") == b"WS,+0030000"
        assert time.monotonic() - asked < 0.5 and asked - started < 3
    assert site.printer.read() == b"NOT RECORDED      " and time.monotonic() - started >= 2

    # The weighing still counts, so asking again is a repeat.
    os.rmdir(WEIGHINGS)
    assert site.printer.ask(b"P\r") == b"GROSS     30.000 t"
    assert weighings() == ["1,1,printer,30000"], weighings()
    site.drive(0, 1)

    # A record doesn't wait for its weighing, which a stop logs and leaves for the next start.
    os.remove(WEIGHINGS)
    os.mkdir(WEIGHINGS)
    site.drive(18000, 4)
    site.stock.send(b"S\r\n")
    site.drive(18000, 0.5)
    site.drive(0, 0.5)
    assert site.stock.read() == b"WN,????????"
    wait_for(lambda: summaries() == ["30000,30000,MISSED", "18000,18000,MISSED"])
    site.process.terminate()
    assert site.process.wait(20) == 1

[unfiled] = logged("not filed", log)
assert ",stock,18000" in unfiled, unfiled
os.rmdir(WEIGHINGS)
with open_site(listeners=TWO_TRADE_PORTS, scale=site.scale) as site:
    wait_for(lambda: os.path.exists(WEIGHINGS))
assert weighings() == ["2,2,stock,18000"], weighings()
