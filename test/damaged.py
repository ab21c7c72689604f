#!/usr/bin/env python3
"""Damaged lines between two stray zeros don't split a truck in two."""
from rig import Port, Scale, adapter, line, records

ZERO, DAMAGED = [line(0)], [b"ST,GS,+003000kg\r\n"]


def truck(kg):
    return [line(kg)] * 70


scale = Scale(None)
with adapter():
    # By the time that it answers, it has opened the scale.
    assert Port("stock").ask(b"SI\r\n") == b"WU,????????"
    scale.play(ZERO * 10)
    scale.play(truck(30000) + ZERO + DAMAGED * 12 + ZERO + truck(30000) + ZERO * 30)

assert [record[:2] for record in records()] == [("1", "30000")], records()
