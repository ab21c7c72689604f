#!/usr/bin/env python3
"""A scale that comes back goes to the adapter that had it, and not to one that was waiting."""
import time

from rig import Port, Scale, adapter, kill, logged, stopped, wait_for

scale = Scale()
with adapter() as first, open("log", "w") as log:
    stock = Port("stock")
    stock.ask_until(b"SI\r\n", b"WE,+0000000")
    with adapter(log=log, folder="second"):
        wait_for(lambda: logged("the scale is in use", log))
        for seconds_away in [0, 0.1, 1]:
            scale.unplug()
            time.sleep(seconds_away)

            # This way, it's the second that looks first.
            with stopped(first):
                scale = Scale()
                time.sleep(0.28)
            assert not logged("the scale is connected", log)
            stock.ask_until(b"SI\r\n", b"WM,+0000000")
            stock.ask_until(b"SI\r\n", b"WE,+0000000")

        # If the first has gone meanwhile, the second does get it.
        scale.unplug()
        kill(first)
        scale = Scale()
        Port("stock", folder="second").ask_until(b"SI\r\n", b"WE,+0000000")
