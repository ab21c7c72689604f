#!/usr/bin/env python3
"""Through a kill and a restart, a listener's link never leads to another listener's port."""
import concurrent.futures
import contextlib
import os
import random
import subprocess
import threading
import time

from rig import Port, Scale, adapter, command, kill, run_cases

PRINTER, YARD, GATE = "printer:ticket:trade", "yard:stock:request", "gate:display:stream"


def retrying_gate():
    def reconnect():
        for _ in range(20000):
            with contextlib.suppress(OSError):
                return Port("gate", b"\r")
            time.sleep(0.001)

    def is_adapters(port, process):
        """Until the restart removes it, the link may lead to another script's terminal."""
        folder = f"/proc/{process.pid}/fd"
        for name in os.listdir(folder):
            with contextlib.suppress(FileNotFoundError):
                if os.path.samestat(os.stat(f"{folder}/{name}"), os.fstat(port.fd)):
                    return True

    Scale(30000)
    printer = None
    with concurrent.futures.ThreadPoolExecutor() as pool:
        for _ in range(100):
            trying = pool.submit(reconnect)
            with adapter(listeners=[PRINTER, GATE]) as process:
                gate = trying.result()
                if not is_adapters(gate, process):
                    os.close(gate.fd)
                    gate = reconnect()
                assert os.ttyname(gate.fd) != os.readlink("ports/printer")
                assert gate.read().startswith(b"\x02")
                if printer:
                    os.close(printer.fd)
                printer = Port("printer")
                kill(process)
            os.close(gate.fd)


def dropped_gate():
    Scale(30000)
    os.mkdir("ports")
    os.rename("scale", "ports/scale")
    with adapter(listeners=[GATE, PRINTER, YARD], scale="ports/scale") as process:
        kill(process)
    with adapter(listeners=[PRINTER, YARD], scale="ports/scale"):
        assert not os.path.lexists("ports/gate")
        Port("printer").ask_until(b"P\r", b"GROSS     30.000 t")
    assert sorted(os.listdir("ports")) == [".ports.lock", "scale"]


@contextlib.contextmanager
def trying_links(names):
    """Gives each terminal that a link has led to so far, as the link's name and a device number."""
    reached, done = {}, threading.Event()

    def keep_trying():
        while not done.wait(0.0001):
            for name in names:
                with contextlib.suppress(OSError):
                    fd = Port(name).fd
                    # One stays open, so that its number can't be given again.
                    if reached.setdefault((name, os.fstat(fd).st_rdev), fd) != fd:
                        os.close(fd)

    thread = threading.Thread(target=keep_trying, daemon=True)
    thread.start()
    yield reached
    done.set()
    thread.join()
    for fd in reached.values():
        os.close(fd)


def drawn_restarts(seed):
    """Any listeners in any order, through stops and kills, some of which come during a start."""
    rng = random.Random(seed)
    names = list("abcdef")
    os.mkdir("ports")
    open("ports/notes", "w").close()
    others = {"live": os.ttyname(os.openpty()[1]), "dead": "/dev/pts/9999", "alias": "a"}
    for name, target in others.items():
        os.symlink(target, f"ports/{name}")

    def draw_listeners():
        return [f"{name}:stock:request" for name in rng.sample(names, rng.randint(1, len(names)))]

    for _ in range(100):
        if rng.random() < 0.5 and not others.keys() & names:
            starting = subprocess.Popen(command(listeners=draw_listeners()))
            time.sleep(rng.uniform(0, 0.005))
            kill(starting)

        listeners = draw_listeners()
        named = {listener.split(":")[0] for listener in listeners}
        others = {name: target for name, target in others.items() if name not in named}
        with trying_links(names) as reached, adapter(listeners=listeners) as process:
            owners = {os.stat(f"ports/{name}").st_rdev: name for name in named}
            for name, device in list(reached):
                assert owners.get(device, name) == name, f"{name} led to {owners[device]}'s port"
            found = {name for name in os.listdir("ports") if not name.startswith(".")}
            assert found == named | others.keys() | {"notes"}, (found, named)
            for name, target in others.items():
                assert os.readlink(f"ports/{name}") == target
                assert all(os.readlink(f"ports/{owner}") != target for owner in named)
            if is_killed := rng.random() < 0.8:
                kill(process)

        # Somebody else makes just such a link, or an adapter that didn't mark its own had left it.
        if is_killed and rng.random() < 0.2:
            name = rng.choice(sorted(named))
            others[name] = os.readlink(f"ports/{name}")
            os.remove(f"ports/{name}")
            os.symlink(others[name], f"ports/{name}")


run_cases([(retrying_gate,), (dropped_gate,), (drawn_restarts, 1)])
