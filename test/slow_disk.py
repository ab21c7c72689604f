#!/usr/bin/env python3
"""A slow disk delays the clerk's records, and neither the listeners nor the weighing."""
import os
import re
import shutil
import subprocess
import time

from rig import Port, Scale, adapter, records, skip, wait_for

# Each thread's first call of each of these kinds takes three seconds. A plain `openat` doesn't,
# since the runtime reads /proc by that on any thread, and that's no disk.
CALLS = "/^(openat2|rename|pwrite|fsync|fdatasync)"
STRACE = ["strace", "-f", "-o", "calls", "-e", f"inject={CALLS}:delay_enter=3000000:when=1"]
# Every thread waits while strace writes its log to the real disk, so it logs only a few calls.
STRACE += ["-e", f"trace=/^open,{CALLS}"]


def ask_in_time():
    asked = time.monotonic()
    answer = stock.ask(b"SI\r\n")
    assert time.monotonic() - asked < 1, "a listener waited for the disk"
    return answer


if not shutil.which("strace"):
    skip("it needs strace to slow the disk")

scale = Scale()
with adapter() as process:
    stock = Port("stock")
    stock.ask_until(b"SI\r\n", b"WE,+0000000")
    tracer = subprocess.Popen([*STRACE, "-p", str(process.pid)], stderr=subprocess.PIPE)
    try:
        if b"attached" not in tracer.stderr.readline():
            skip("strace isn't allowed to attach")
        scale.kg = 30000
        wait_for(lambda: ask_in_time() == b"WS,+0030000")
        scale.kg = 0
        wait_for(lambda: ask_in_time() and records(), 50)
    finally:
        tracer.terminate()
        tracer.wait()

assert "DELAYED" in open("calls").read()
listeners_calls = [call for call in open("calls") if call.split()[0] == str(process.pid)]
opened = re.findall(r'open\w*\([^"]*"([^"]*)"', "".join(listeners_calls))
assert all(path.startswith("/proc/") for path in opened), opened
assert records() == [("1", "30000", "")], records()
