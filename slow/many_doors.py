#!/usr/bin/env python3
"""Times the spare time of a screen whose 10,000 players each take many doors to the same levels.

Run it in an empty folder, with the program's path in PROGRAM and a free port in PORT.
"""
import random
import sys
from pathlib import Path

sys.path.insert(0, str(Path(__file__).resolve().parent.parent / "test"))
from client import MACHINES, PROGRAMMER, TESTER, Server, send_all, send_from_machines, timed, timed_plan

PLAYERS, DOORS, YARDS, VARIANTS = 10_000, 60, 10, 10_000


def play(machine):
    """Half the players need rare in every yard. Each door favors other variants, so their lists differ."""
    for player in range(machine, PLAYERS, MACHINES):
        rng, session = random.Random(player), f"1 pc s{player}"
        doors = [f"door{door}" for door in rng.sample(range(DOORS), 50)]
        yards = [f"yard{i % YARDS}" for i in range(len(doors))]
        route = [level for trip in zip(doors, yards) for level in ("hub", *trip)]
        yield from (f"ENTER {session} {step + 1} {level}" for step, level in enumerate(route))
        for level in [*doors, *yards]:
            i = rng.randrange(VARIANTS)
            yield f"USE {session} {level} lit id={i} {1000 + i % 9000} vs{i % 97}=500,fs{i // 4}=3000"
        if player % 2:
            yield from (f"USE {session} yard{yard} rare - 100000000 -" for yard in range(YARDS))


with Server():
    send_all(PROGRAMMER, ["BUILD 1", "SCREEN hub 3600000000", *(f"SCREEN door{i} 10000000" for i in range(DOORS))])
    timed("reports", lambda: send_from_machines(TESTER, map(play, range(MACHINES))))

    plan = timed_plan("hub", "pc")
    assert sum(line.startswith("next ") for line in plan) == DOORS
    [rare] = [line for line in plan if line.startswith("prepare rare ")]
    assert " chance=50.00% " in rare, rare
