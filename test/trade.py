#!/usr/bin/env python3
"""A trade port's weights are filed before they're sent, and the records go by them."""
import time

from rig import Scale, summaries
from trade_rig import adapter, drive, filed

scale = Scale()
with adapter() as (_, printer, stock, yard):
    # Simultaneous weighings are in the command line's order, and a repeat adds no line.
    drive(scale, 0, 1)
    drive(scale, 32480, 1)
    stock.send(b"S\r\n")
    printer.send(b"P\r")
    assert stock.read() == b"WS,+0032480"
    assert filed() == ["1,1,printer,32480", "2,1,stock,32480"], filed()
    assert printer.read() == printer.ask(b"P\r") == b"GROSS     32.480 t"
    drive(scale, 0, 1)

    # A truck sheds load, and the next one noses on.
    drive(scale, 45000, 4)
    assert printer.ask(b"W\r") == b"GROSS     45.000 t"
    drive(scale, 43900, 4)
    asked = time.monotonic()
    assert printer.ask(b"P\r") == b"GROSS     43.900 t"
    assert time.monotonic() - asked < 0.5
    assert stock.ask(b"S\r\n") == b"WS,+0043900"
    drive(scale, 50000, 4)
    drive(scale, 0, 1)
    assert filed()[2:] == ["3,2,printer,43900", "4,2,stock,43900"], filed()

    # One truck leaves without a ticket, and another without settling.
    drive(scale, 30000, 4)
    assert yard.ask(b"S\r\n") == b"WS,+0030000"
    drive(scale, 0, 1)
    drive(scale, 18000, 0.5)
    printer.send(b"P\r")
    drive(scale, 18000, 0.5)
    drive(scale, 0, 0.5)
    assert printer.read() == b"NO TRUCK          "

assert len(filed()) == 4, filed()
assert summaries() == [
    "32480,32480,",
    "43900,50000,",
    "30000,30000,MISSED",
    ",18000,UNSETTLED",
], summaries()
