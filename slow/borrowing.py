#!/usr/bin/env python3
"""Times the plans of a build with eight lenders, with the built server at its quotas.

Run it in an empty folder, with the program's path in PROGRAM and a free port in PORT.
"""
import sys
from pathlib import Path

sys.path.insert(0, str(Path(__file__).resolve().parent.parent / "test"))
from client import MACHINES, PROGRAMMER, Server, exchange, send_all, send_from_machines, timed, timed_plan

LENDERS = [f"old{i}" for i in range(8)]


def a_million_fingerprints(machine):
    for i in range(machine, 111_111, MACHINES):
        for build in ["new", *LENDERS]:
            yield f"SHADER {build} lit{i} {i:040}"


def a_million_variants(machine):
    """No two lenders have a variant or a fragment stage in common."""
    for n, lender in enumerate(LENDERS):
        yield f"ENTER {lender} low s{machine} 1 hub"
        for i in range(n * 125_000 + machine, (n + 1) * 125_000, MACHINES):
            yield f"USE {lender} low s{machine} hub lit{i % 111_111} id={i} {1000 + i % 9000} vs{i % 97}=500,fs{i}=3000"


def many_screens_and_levels(machine):
    """Each session leaves the hub by a door of its own, and they all meet in one open world."""
    for s in range(machine, 2_000, MACHINES):
        session = f"{LENDERS[s % 8]} low s{s}"
        for step, level in enumerate(["hub", f"door{s}", *(f"yard{i}" for i in range(998))]):
            yield f"ENTER {session} {step + 1} {level}"
        yield f"USE {session} door{s} lit{s} - 3000 -"


def borrow():
    send_all(PROGRAMMER, [f"BORROW new {','.join(LENDERS)}"])


with Server():
    send_all(PROGRAMMER, ["BUILD new", "SCREEN hub 3600000000"])
    timed("fingerprints", lambda: send_from_machines(PROGRAMMER, map(a_million_fingerprints, range(MACHINES))))
    last = ["SHADER new a 1", "SHADER new b 1", "SHADER new a 2", "SHADER new a -", "SHADER new b 1"]
    assert exchange(PROGRAMMER, last) == ["OK", "ERR full", "OK", "OK", "OK"]
    assert "shaders new count=111112" in timed("status", lambda: exchange(PROGRAMMER, ["STATUS"]))

    borrow()
    timed("reports", lambda: send_from_machines(PROGRAMMER, map(a_million_variants, range(MACHINES))))
    lines = timed_plan("hub", "low")
    assert lines[0] == "OK 1000010" and lines[2] == "borrowed old0 unchanged=111111 changed=0 gone=0"
    timed("forgetting", lambda: send_all(PROGRAMMER, [f"FORGET {lender}" for lender in LENDERS]))

    borrow()
    send_all(PROGRAMMER, [f"SCREEN door{i} 0" for i in range(2_000)])
    timed("steps", lambda: send_from_machines(PROGRAMMER, map(many_screens_and_levels, range(MACHINES))))
    assert sum(line.startswith("next ") for line in timed_plan("hub", "low")) == 2_000
