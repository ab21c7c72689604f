#!/usr/bin/env python3
"""A record is flagged if a driver climbs back in, or a tailgater is weighed, after a weighing."""
from rig import TWO_TRADE_PORTS, open_site, summaries, weighings

with open_site(listeners=TWO_TRADE_PORTS) as site:
    site.drive(0, 1)
    site.drive(32480, 4)
    assert site.printer.ask(b"P\r") == b"GROSS     32.480 t"
    site.drive(32560, 4)
    assert site.stock.ask(b"S\r\n") == b"WS,+0032560"
    site.drive(0, 1)

    site.drive(32480, 4)
    assert site.printer.ask(b"P\r") == b"GROSS     32.480 t"
    site.drive(6000, 0.5)
    site.drive(18000, 4)
    assert site.printer.ask(b"P\r") == b"GROSS     18.000 t"
    site.drive(0, 1)

assert weighings() == [
    "1,1,printer,32480",
    "2,1,stock,32560",
    "3,2,printer,32480",
    "4,2,printer,18000",
], weighings()
assert summaries() == ["32480,32560,REWEIGHED", "18000,32480,PARTIAL REWEIGHED MISSED"], summaries()
