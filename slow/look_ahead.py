#!/usr/bin/env python3
"""Asks the built server for the plan of a screen that has many costly screens after it.

Run it in an empty folder, with the program's path in PROGRAM and a free port in PORT.
"""
import sys
from pathlib import Path

sys.path.insert(0, str(Path(__file__).resolve().parent.parent / "test"))
from client import PROGRAMMER, TESTER, Server, send_all, send_from_machines, timed_plan

DOORS = 500
WORLD = ["world", *(f"field{i}" for i in range(49))]


def many_variants(door):
    for i in range(door, 250_000, DOORS):
        yield f"world lit id={i} {1000 + i % 9000} vs{i % 97}=500,fs{i // 4}=3000"


def long_variants_that_merge(door):
    settings = ",".join(f"{i:0119}={'v' * 120}" for i in range(16))
    for i in range(door, 100_000, DOORS):
        yield f"world lit debug={i},{settings} 60000 -"


def one_variant_of_many_pieces(door):
    for i in range(door, 15_000, DOORS):
        yield f"world lit debug={i} 1 " + ",".join(f"p{i}.{p}=1" for p in range(64))


def the_same_variants_in_many_levels(door):
    pieces = ",".join(f"p{p}=1" for p in range(64))
    for i in range(door, 5_000, DOORS):
        for level in WORLD:
            yield f"{level} lit id={i} 1000 {pieces}"


def play(build, door, uses):
    """Goes from the hub through a door with a screen, into the open world behind all the doors."""
    session = f"{build} low s{door}"
    steps = [f"ENTER {session} {i + 1} {level}" for i, level in enumerate(["hub", f"door{door}", *WORLD])]
    yield from steps
    for use in ["hub rock - 40 -", *uses]:
        yield f"USE {session} {use}"


def check(kind):
    build = kind.__name__
    send_all(PROGRAMMER, [f"BUILD {build}"])
    send_from_machines(TESTER, (play(build, door, kind(door)) for door in range(DOORS)))

    check_plan(build)
    send_all(PROGRAMMER, [f"PIN door{i} lit" for i in range(DOORS)])
    check_plan(f"{build}, pinned")
    send_all(PROGRAMMER, [f"UNPIN door{i} lit" for i in range(DOORS)])


def check_plan(title):
    plan = timed_plan("hub", "low", title)
    assert "prepare rock - time=40 chance=100.00% level=hub merged=1" in plan, plan[0]
    assert plan[-1].startswith("prepare lit ")
    assert sum(line.startswith("next ") for line in plan) == DOORS


with Server():
    send_all(PROGRAMMER, ["SCREEN hub 3600000000", *(f"SCREEN door{i} {50_000 + i}" for i in range(DOORS))])
    check(many_variants)
    check(long_variants_that_merge)
    check(one_variant_of_many_pieces)
    check(the_same_variants_in_many_levels)
