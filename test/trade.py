#!/usr/bin/env python3
"""A trade port's weights are filed before they're sent, and the records go by them."""
import time

from rig import TWO_TRADE_PORTS, open_site, summaries, weighings

with open_site(listeners=TWO_TRADE_PORTS) as site:
    # Simultaneous weighings are in the command line's order, and a repeat adds no line.
    site.drive(0, 1)
    site.drive(32480, 1)
    site.stock.send(b"S\r\n")
    site.printer.send(b"P\r")
    assert site.stock.read() == b"WS,+0032480"
    assert weighings() == ["1,1,printer,32480", "2,1,stock,32480"], weighings()
    assert site.printer.read() == site.printer.ask(b"P\r") == b"GROSS     32.480 t"
    site.drive(0, 1)

    # A truck sheds load, and the next one noses on.
    site.drive(45000, 4)
    assert site.printer.ask(b"W\r") == b"GROSS     45.000 t"
    site.drive(43900, 4)
    asked = time.monotonic()
    assert site.printer.ask(b"P\r") == b"GROSS     43.900 t"
    assert time.monotonic() - asked < 0.5
    assert site.stock.ask(b"S\r\n") == b"WS,+0043900"
    site.drive(50000, 4)
    site.drive(0, 1)
    assert weighings()[2:] == ["3,2,printer,43900", "4,2,stock,43900"], weighings()

    # One truck leaves without a ticket, and another without settling.
    site.drive(30000, 4)
    assert site.yard.ask(b"S\r\n") == b"WS,+0030000"
    site.drive(0, 1)
    site.drive(18000, 0.5)
    site.printer.send(b"P\r")
    site.drive(18000, 0.5)
    site.drive(0, 0.5)
    assert site.printer.read() == b"NO TRUCK          "

assert len(weighings()) == 4, weighings()
assert summaries() == [
    "32480,32480,",
    "43900,50000,",
    "30000,30000,MISSED",
    ",18000,UNSETTLED",
], summaries()
