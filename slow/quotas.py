#!/usr/bin/env python3
"""Fills the built server to its quotas, and times a plan there. It takes about four minutes.

Run it in an empty folder, with the program's path in PROGRAM and a free port in PORT.
"""
import sys
from collections import Counter
from pathlib import Path

sys.path.insert(0, str(Path(__file__).resolve().parent.parent / "test"))
from client import MACHINES, PROGRAMMER, TESTER, Server, exchange, on_machines, send_all, timed, timed_plan



def report(lines_of):
    """Has each machine send its lines, and counts the replies."""
    counts = on_machines(lambda lines: Counter(exchange(TESTER, lines)), map(lines_of, range(MACHINES)))
    return sum(counts, Counter())


def too_many_variants(machine):
    yield f"ENTER variants low s{machine} 1 hub"
    for i in range(machine, 1_000_016, MACHINES):
        yield f"USE variants low s{machine} hub lit id={i} {1000 + i % 9000} vs{i % 97}=500,fs{i}=3000"


def a_screen_for_each_session(machine):
    for s in range(machine, 10_000, MACHINES):
        session, level = f"screens low s{s}", f"level{s % 9_999}"
        yield f"ENTER {session} 1 hub"
        yield f"ENTER {session} 2 {level}"
        for i in range(s * 30, s * 30 + 30):
            yield f"USE {session} {level} lit id={i} 3000 fs{i}=100"
        for step in range(3, 201):
            yield f"ENTER {session} {step} yard{(s + step) % 500}"


with Server() as server:
    send_all(PROGRAMMER, ["BUILD variants", "SCREEN hub 3600000000"])
    assert timed("reports", lambda: report(too_many_variants)) == {"OK": 1_000_016, "ERR full": 16}
    assert timed_plan("hub", "low")[0] == "OK 1000002"

    # Every one of them is pinned.
    send_all(PROGRAMMER, ["PIN hub lit"])
    lines = timed_plan("hub", "low")
    assert lines[0] == "OK 1000002" and lines[3].startswith("prepare lit id=0 ") and lines[3].endswith(" pinned=yes")
    send_all(PROGRAMMER, ["UNPIN hub lit"])

    # They're all pinned to a screen that has no room, and whose level nobody entered.
    send_all(PROGRAMMER, ["SCREEN cave 0", "PIN cave lit"])
    lines = timed_plan("cave", "low")
    assert lines[0] == "OK 1000002" and lines[3].startswith("stutter lit id=0 ") and lines[-1].endswith(" pinned=yes")
    send_all(PROGRAMMER, ["UNPIN cave lit", "SCREEN cave -"])

    # With too little memory for that plan, it's refused, and the server carries on.
    server.restart(STET_MEMORY="600M")
    assert timed_plan("hub", "low") == ["ERR full"]
    timed("forgetting", lambda: send_all(PROGRAMMER, ["BUILD screens", "FORGET variants"]))

    server.restart()
    send_all(PROGRAMMER, [f"SCREEN level{i} 50000" for i in range(9_999)])
    assert timed("reports", lambda: report(a_screen_for_each_session)) == {"OK": 2_300_000}
    assert sum(line.startswith("next ") for line in timed_plan("hub", "low")) == 9_999

    # Each next screen has all 300,000 variants pinned.
    send_all(PROGRAMMER, [f"PIN level{i} lit" for i in range(9_999)])
    assert sum(line.startswith("next ") for line in timed_plan("hub", "low")) == 9_999
