#!/usr/bin/env python3
"""A request that lies unread while the trucks change doesn't get the next one's weight."""
from rig import Port, Scale, adapter, first_answer, load, stopped


def answer_for(kg):
    for sent in load(kg, 20):
        if printer.has_input():
            break
        scale.play([sent])
    return printer.read()


# These hold-ups are too short to be silences.
scale = Scale(None)
with adapter("--silence", "3s", settle=3) as process:
    assert first_answer("printer", "ticket") == b"SCALE UNAVAILABLE "
    printer = Port("printer")
    for before, asked_about, between, expected in [
        (30000, 30000, 250, b"NO TRUCK          "),
        (30000, 30000, 0, b"NO TRUCK          "),
        (0, 30000, 250, b"NO TRUCK          "),
        (0, 18000, 18000, b"GROSS     18.000 t"),
    ]:
        scale.play(load(0, 1) + load(before, 0.5))
        with stopped(process):
            scale.play(load(asked_about, 0.1))
            printer.send(b"P\r")
            scale.play(load(between, 0.7) + load(18000, 0.1))
        answer = answer_for(18000)
        assert answer == expected, (before, between, answer)

        # A request that's made after that is about the truck that's there.
        printer.send(b"P\r")
        assert answer_for(18000) == b"GROSS     18.000 t"
