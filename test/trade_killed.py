#!/usr/bin/env python3
"""A weighing outlasts a kill, and the numbers go on through a restart and a moved file."""
import os

from rig import TWO_TRADE_PORTS, WEIGHINGS, kill, open_site, summaries, weighings

with open_site(listeners=TWO_TRADE_PORTS) as site:
    site.drive(0, 1)
    site.drive(45000, 4)
    site.drive(43900, 4)
    assert site.printer.ask(b"P\r") == b"GROSS     43.900 t"
    kill(site.process)

assert weighings() == ["1,1,printer,43900"], weighings()
with open_site(listeners=TWO_TRADE_PORTS, scale=site.scale) as site:
    site.drive(43900, 4)
    assert site.stock.ask(b"S\r\n") == b"WS,+0043900"
    assert weighings() == ["1,1,printer,43900", "2,1,stock,43900"], weighings()
    site.drive(0, 1)

    os.rename(WEIGHINGS, "january.csv")
    site.drive(20000, 4)
    assert site.printer.ask(b"P\r") == b"GROSS     20.000 t"
    assert weighings() == ["3,2,printer,20000"], weighings()

assert summaries() == ["43900,45000,INTERRUPTED"], summaries()
