#!/usr/bin/env python3
"""The adapter leaves alone the terminals and links that aren't its own."""
import os
import subprocess
import termios
import time

from rig import Port, Scale, adapter, command

# A killed scale's link is still there, and its number has gone to somebody's shell.
keyboard, shell = os.openpty()
modes = termios.tcgetattr(shell)
os.symlink(os.ttyname(shell), "scale")
os.utime("scale", (time.time() - 60,) * 2, follow_symlinks=False)
os.write(keyboard, b"ls\n")
os.set_blocking(shell, False)
with adapter():
    stock = Port("stock")
    assert stock.ask(b"SI\r\n") == b"WU,????????"
    assert termios.tcgetattr(shell) == modes and os.read(shell, 100) == b"ls\n"

    scale = Scale()
    stock.ask_until(b"SI\r\n", b"WE,+0000000")
    time.sleep(3)

# A scale that has been running for a while is still taken up.
with adapter():
    Port("stock").ask_until(b"SI\r\n", b"WE,+0000000")


def is_refused(path):
    words = command(listeners=["gate:display:stream", "scale:stock:stream"], scale=path)
    ended = subprocess.run(words, capture_output=True, timeout=20)
    return ended.returncode == 1 and b"both the scale and a listener" in ended.stderr


# A listener is named like the scale's link, which is in the same folder.
device = os.readlink("scale")
os.symlink("ports", "alias")
for path in ["ports/scale", "./ports//scale", "alias/scale", os.path.abspath("ports/scale")]:
    os.symlink(device, "ports/scale")
    assert is_refused(path) and os.readlink("ports/scale") == device, path

    # The scale would take the listener's link when it started.
    os.remove("ports/scale")
    assert is_refused(path) and os.listdir("ports") == [".ports.lock"], path
