#!/usr/bin/env python3
"""A weighing isn't answered while its sync hangs, and everything else is."""
import os
import shutil
import subprocess
import time

from rig import TWO_TRADE_PORTS, WEIGHINGS, open_site, skip, weighings

# The first sync of weighings.csv takes three seconds.
DELAY = "inject=fsync,fdatasync:delay_enter=3000000:when=1"
STRACE = ["strace", "-f", "-o", "calls", "-P", os.path.abspath(WEIGHINGS), "-e", DELAY]

if not shutil.which("strace"):
    skip("it needs strace to slow the disk")

with open_site(listeners=TWO_TRADE_PORTS) as site:
    tracer = subprocess.Popen([*STRACE, "-p", str(site.process.pid)], stderr=subprocess.PIPE)
    try:
        if b"attached" not in tracer.stderr.readline():
            skip("strace isn't allowed to attach")
        site.drive(0, 1)
        site.drive(30000, 4)
        started = time.monotonic()
        site.printer.send(b"P\r")
        while not site.printer.has_input():
            asked = time.monotonic()
            assert site.yard.ask(b"S\r\n") == site.stock.ask(b"SI\r\n") == b"WS,+0030000"
            assert time.monotonic() - asked < 1 and asked - started < 3
        assert site.printer.read() == b"NOT RECORDED      "
        assert site.printer.ask(b"P\r") == b"GROSS     30.000 t"
    finally:
        tracer.terminate()
        tracer.wait()

assert weighings() == ["1,1,printer,30000"], weighings()
