#!/usr/bin/env python3
"""However a dead scale's link is reached, the terminal that gets its number isn't taken for it."""
import os
import random
import termios
import time

from rig import ONE_TRADE_PORT, Port, Scale, adapter, first_answer, records, run_cases, weighings


def make_link(target, path, made):
    os.symlink(target, "new")
    os.utime("new", (made, made), follow_symlinks=False)
    os.rename("new", path)


def another_scale(path, spell):
    os.mkdir("run")
    os.symlink("run/scale", "chain")
    dead, made = Scale(), time.time()
    make_link(spell(os.ttyname(dead.far_side)), "run/scale", made)
    with adapter(listeners=ONE_TRADE_PORT, scale=path, settle=3):
        printer = Port("printer")
        dead.drive(0, 4)
        assert printer.ask(b"W\r") == b"EMPTY      0.000 t"

        # Another script could take the dead scale's number, so the link is pointed at the other
        # terminal instead, and keeps its age.
        os.remove("run/scale")
        dead.unplug()
        time.sleep(1)
        other = Scale(None)
        modes = termios.tcgetattr(other.far_side)
        modes[0] |= termios.BRKINT
        termios.tcsetattr(other.far_side, termios.TCSANOW, modes)
        os.write(other.master, b"ls\n")
        make_link(spell(os.ttyname(other.far_side)), "run/scale", made)

        other.drive(18000, 4)
        assert printer.ask(b"P\r") == b"SCALE UNAVAILABLE "
        assert weighings() == [] and records() == []
        assert termios.tcgetattr(other.far_side) == modes
        assert os.read(other.far_side, 3) == b"ls\n"

        make_link(spell(os.ttyname(other.far_side)), "run/scale", time.time())
        printer.ask_until(b"P\r", b"GROSS     18.000 t")


def drawn_paths(seed):
    """Chains of up to three links, each of any age, in any folder, and spelled in any way."""
    rng = random.Random(seed)
    os.makedirs("deep/er")
    os.symlink("deep/er", "shortcut")
    os.symlink("/", "root")

    def spell(path, start):
        path = rng.choice([path, os.path.abspath("root") + path])
        path = rng.choice([path, os.path.relpath(path, os.path.realpath(start))])
        return path.replace("/", rng.choice(["/", "//", "/./"]))

    for number in range(60):
        keyboard, terminal = os.openpty()
        modes = termios.tcgetattr(terminal)
        os.write(keyboard, b"ls\n")
        path, chain = os.ttyname(terminal), []
        for step in range(rng.randrange(4)):
            folder, age = rng.choice([".", "deep", "shortcut"]), rng.choice([0, 1, 3, 60])
            chain.append((spell(path, folder), age))
            path = os.path.abspath(f"{folder}/link{number}.{step}")
            make_link(chain[-1][0], path, os.fstat(terminal).st_ctime - age)

        with adapter(scale=spell(path, ".")):
            first_answer()

        is_taken = termios.tcgetattr(terminal) != modes
        assert is_taken == (not chain or chain[0][1] <= 2), chain
        assert is_taken or os.read(terminal, 100) == b"ls\n", chain


run_cases([
    (drawn_paths, 1),
    (another_scale, "run/scale", lambda device: os.path.relpath(device, "run")),
    (another_scale, "chain", lambda device: device),
])
