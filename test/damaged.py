#!/usr/bin/env python3
"""Damaged lines don't split a truck in two, or join two without a flag."""
from rig import Scale, adapter, first_answer, line, records

ZERO, DAMAGED = [line(0)], [b"ST,GS,+003000kg\r\n"]


def truck(kg):
    return [line(kg)] * 70


# The silence is longer than by default, so that a busy machine can't stretch the damage into one.
scale = Scale(None)
with adapter("--silence", "2s", settle=2):
    assert first_answer() == b"WU,????????"
    scale.play(ZERO * 10)
    scale.play(truck(30000) + ZERO + DAMAGED * 12 + ZERO + truck(30000) + ZERO * 30)
    scale.play(truck(20000) + (ZERO * 2 + DAMAGED) * 24 + truck(25000) + ZERO * 30)

assert records() == [("1", "30000", "INTERRUPTED"), ("2", "25000", "INTERRUPTED")], records()
