#!/usr/bin/env python3
"""A weighing outlasts a kill, and the numbers go on through a restart and a moved file."""
import os

from rig import Scale, summaries
from trade_rig import WEIGHINGS, adapter, drive, filed

scale = Scale()
with adapter() as (process, printer, _, _):
    drive(scale, 0, 1)
    drive(scale, 45000, 4)
    drive(scale, 43900, 4)
    assert printer.ask(b"P\r") == b"GROSS     43.900 t"
    process.kill()
    process.wait()

assert filed() == ["1,1,printer,43900"], filed()
with adapter() as (_, printer, stock, _):
    drive(scale, 43900, 4)
    assert stock.ask(b"S\r\n") == b"WS,+0043900"
    assert filed() == ["1,1,printer,43900", "2,1,stock,43900"], filed()
    drive(scale, 0, 1)

    os.rename(WEIGHINGS, "january.csv")
    drive(scale, 20000, 4)
    assert printer.ask(b"P\r") == b"GROSS     20.000 t"
    assert filed() == ["3,2,printer,20000"], filed()

assert summaries() == ["43900,45000,INTERRUPTED"], summaries()
