#!/usr/bin/env python3
"""A record is flagged if a driver climbs back in, or a tailgater is weighed, after a weighing."""
from rig import Scale, summaries
from trade_rig import adapter, drive, filed

scale = Scale()
with adapter() as (_, printer, stock, _):
    drive(scale, 0, 1)
    drive(scale, 32480, 4)
    assert printer.ask(b"P\r") == b"GROSS     32.480 t"
    drive(scale, 32560, 4)
    assert stock.ask(b"S\r\n") == b"WS,+0032560"
    drive(scale, 0, 1)

    drive(scale, 32480, 4)
    assert printer.ask(b"P\r") == b"GROSS     32.480 t"
    drive(scale, 6000, 0.5)
    drive(scale, 18000, 4)
    assert printer.ask(b"P\r") == b"GROSS     18.000 t"
    drive(scale, 0, 1)

assert filed() == [
    "1,1,printer,32480",
    "2,1,stock,32560",
    "3,2,printer,32480",
    "4,2,printer,18000",
], filed()
assert summaries() == ["32480,32560,REWEIGHED", "18000,32480,PARTIAL REWEIGHED MISSED"], summaries()
