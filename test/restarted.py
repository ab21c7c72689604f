#!/usr/bin/env python3
"""Through a kill and a restart, a listener's link never leads to another listener's port."""
import concurrent.futures
import contextlib
import os
import time

from rig import Port, Scale, adapter, run_cases

PRINTER, YARD, GATE = "printer:ticket:trade", "yard:stock:request", "gate:display:stream"


def kill(process):
    process.kill()
    process.wait()


def retrying_gate():
    def reconnect():
        for _ in range(20000):
            with contextlib.suppress(OSError):
                return Port("gate", b"\r")
            time.sleep(0.001)

    def is_adapters(port, process):
        """Until the restart removes it, the link may lead to another script's terminal."""
        folder = f"/proc/{process.pid}/fd"
        for name in os.listdir(folder):
            with contextlib.suppress(FileNotFoundError):
                if os.path.samestat(os.stat(f"{folder}/{name}"), os.fstat(port.fd)):
                    return True

    Scale(30000)
    printer = None
    with concurrent.futures.ThreadPoolExecutor() as pool:
        for _ in range(100):
            trying = pool.submit(reconnect)
            with adapter(listeners=[PRINTER, GATE]) as process:
                gate = trying.result()
                if not is_adapters(gate, process):
                    os.close(gate.fd)
                    gate = reconnect()
                assert os.ttyname(gate.fd) != os.readlink("ports/printer")
                assert gate.read().startswith(b"\x02")
                if printer:
                    os.close(printer.fd)
                printer = Port("printer")
                kill(process)
            os.close(gate.fd)


def dropped_gate():
    Scale(30000)
    os.mkdir("ports")
    os.rename("scale", "ports/scale")
    with adapter(listeners=[GATE, PRINTER, YARD], scale="ports/scale") as process:
        kill(process)
    with adapter(listeners=[PRINTER, YARD], scale="ports/scale"):
        assert not os.path.lexists("ports/gate")
        Port("printer").ask_until(b"P\r", b"GROSS     30.000 t")
    assert sorted(os.listdir("ports")) == [".ports.lock", "scale"]


run_cases([(retrying_gate,), (dropped_gate,)])
