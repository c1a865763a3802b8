#!/usr/bin/env python3
"""Fills the built server to its quotas, and times a plan there. It takes about four minutes.

Run it in an empty folder, with the program's path in PROGRAM and a free port in PORT.
"""
import sys
from collections import Counter
from concurrent.futures import ThreadPoolExecutor
from pathlib import Path

sys.path.insert(0, str(Path(__file__).resolve().parent.parent / "test"))
from client import PROGRAMMER, TESTER, exchange, send_all, start_server, timed

MACHINES = 16


def report(lines_of):
    """Has each machine send its lines, and counts the replies."""
    with ThreadPoolExecutor(MACHINES) as machines:
        replies = machines.map(lambda m: Counter(exchange(TESTER, lines_of(m))), range(MACHINES))
        return sum(replies, Counter())


def too_many_variants(machine):
    yield f"ENTER variants low s{machine} 1 hub"
    for i in range(machine, 1_000_016, MACHINES):
        yield f"USE variants low s{machine} hub lit id={i} {1000 + i % 9000} vs{i % 97}=500,fs{i}=3000"


def a_screen_for_each_session(machine):
    for s in range(machine, 10_000, MACHINES):
        session, level = f"screens low s{s}", f"level{s % 9_999}"
        yield f"ENTER {session} 1 hub"
        yield f"ENTER {session} 2 {level}"
        for i in range(s * 30, s * 30 + 30):
            yield f"USE {session} {level} lit id={i} 3000 fs{i}=100"
        for step in range(3, 201):
            yield f"ENTER {session} {step} yard{(s + step) % 500}"


def plan():
    return timed("plan", lambda: exchange(PROGRAMMER, ["PLAN hub low"]))


server = start_server()
try:
    send_all(PROGRAMMER, ["BUILD variants", "SCREEN hub 3600000000"])
    assert timed("reports", lambda: report(too_many_variants)) == {"OK": 1_000_016, "ERR full": 16}
    assert plan()[0] == "OK 1000002"

    # Every one of them is pinned.
    send_all(PROGRAMMER, ["PIN hub lit"])
    lines = plan()
    assert lines[0] == "OK 1000002" and lines[3].startswith("prepare lit id=0 ") and lines[3].endswith(" pinned=yes")
    send_all(PROGRAMMER, ["UNPIN hub lit"])

    # They're all pinned to a screen that has no room, and whose level nobody entered.
    send_all(PROGRAMMER, ["SCREEN cave 0", "PIN cave lit"])
    lines = timed("plan", lambda: exchange(PROGRAMMER, ["PLAN cave low"]))
    assert lines[0] == "OK 1000002" and lines[3].startswith("stutter lit id=0 ") and lines[-1].endswith(" pinned=yes")
    send_all(PROGRAMMER, ["UNPIN cave lit", "SCREEN cave -"])

    # With too little memory for that plan, it's refused, and the server carries on.
    server.terminate()
    assert server.wait(30) == 0
    server = start_server(STET_MEMORY="600M")
    assert plan() == ["ERR full"]
    timed("forgetting", lambda: send_all(PROGRAMMER, ["BUILD screens", "FORGET variants"]))

    server.terminate()
    assert server.wait(30) == 0
    server = start_server()
    send_all(PROGRAMMER, [f"SCREEN level{i} 50000" for i in range(9_999)])
    assert timed("reports", lambda: report(a_screen_for_each_session)) == {"OK": 2_300_000}
    assert sum(line.startswith("next ") for line in plan()) == 9_999

    # Each next screen has all 300,000 variants pinned.
    send_all(PROGRAMMER, [f"PIN level{i} lit" for i in range(9_999)])
    assert sum(line.startswith("next ") for line in plan()) == 9_999
finally:
    server.terminate()
assert server.wait(30) == 0
