#!/usr/bin/env python3
"""A weighing isn't answered while its sync hangs, and everything else is."""
import os
import shutil
import subprocess
import time

from rig import Scale, skip
from trade_rig import WEIGHINGS, adapter, drive, filed

# The first sync of weighings.csv takes three seconds.
DELAY = "inject=fsync,fdatasync:delay_enter=3000000:when=1"
STRACE = ["strace", "-f", "-o", "calls", "-P", os.path.abspath(WEIGHINGS), "-e", DELAY]

if not shutil.which("strace"):
    skip("it needs strace to slow the disk")

scale = Scale()
with adapter() as (process, printer, stock, yard):
    tracer = subprocess.Popen([*STRACE, "-p", str(process.pid)], stderr=subprocess.PIPE)
    try:
        if b"attached" not in tracer.stderr.readline():
            skip("strace isn't allowed to attach")
        drive(scale, 0, 1)
        drive(scale, 30000, 4)
        started = time.monotonic()
        printer.send(b"P\r")
        while not printer.has_input():
            asked = time.monotonic()
            assert yard.ask(b"S\r\n") == stock.ask(b"SI\r\n") == b"WS,+0030000"
            assert time.monotonic() - asked < 1 and asked - started < 3
        assert printer.read() == b"NOT RECORDED      "
        assert printer.ask(b"P\r") == b"GROSS     30.000 t"
    finally:
        tracer.terminate()
        tracer.wait()

assert filed() == ["1,1,printer,30000"], filed()
