#!/usr/bin/env python3
"""Asks the built server for the plan of a screen that has many costly screens after it.

Run it in an empty folder, with the program's path in PROGRAM and a free port in PORT.
"""
import sys
from concurrent.futures import ThreadPoolExecutor
from pathlib import Path

sys.path.insert(0, str(Path(__file__).resolve().parent.parent / "test"))
from client import PROGRAMMER, TESTER, exchange, send_all, start_server, timed

DOORS = 500


def many_variants(door):
    for i in range(door, 250_000, DOORS):
        yield f"world lit id={i} {1000 + i % 9000} vs{i % 97}=500,fs{i // 4}=3000"


def play(build, door, uses):
    """Goes from the hub through a door with a screen, into the open world behind all the doors."""
    session = f"{build} low s{door}"
    steps = [f"ENTER {session} {i + 1} {level}" for i, level in enumerate(["hub", f"door{door}", "world"])]
    send_all(TESTER, steps + [f"USE {session} {use}" for use in ["hub rock - 40 -", *uses]])


def check(kind):
    build = kind.__name__
    send_all(PROGRAMMER, [f"BUILD {build}"])
    with ThreadPoolExecutor(16) as machines:
        list(machines.map(lambda door: play(build, door, kind(door)), range(DOORS)))

    plan = timed(build, lambda: exchange(PROGRAMMER, ["PLAN hub low"]))
    assert "prepare rock - time=40 chance=100.00% level=hub merged=1" in plan, plan[0]
    assert plan[-1].startswith("prepare lit ")
    assert sum(line.startswith("next ") for line in plan) == DOORS


server = start_server()
try:
    send_all(PROGRAMMER, ["SCREEN hub 3600000000", *(f"SCREEN door{i} {50_000 + i}" for i in range(DOORS))])
    check(many_variants)
finally:
    server.terminate()
assert server.wait(30) == 0
