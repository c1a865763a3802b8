#!/usr/bin/env python3
"""Fills the built server's quota of pins, with the longest names, and plans a screen that has them all."""
from concurrent.futures import ThreadPoolExecutor

from client import PROGRAMMER, TESTER, exchange, send_all, start_server, timed

MACHINES = 64
LEVEL = "n" * 128
SHADERS = [f"{i:0128}" for i in range(100_000)]


def send_from_all(token, lines):
    with ThreadPoolExecutor(MACHINES) as machines:
        list(machines.map(lambda machine: send_all(token, lines[machine::MACHINES]), range(MACHINES)))


server = start_server()
try:
    send_all(PROGRAMMER, ["BUILD 1", f"SCREEN {LEVEL} 900", "SCREEN cave 0"])
    timed("pins", lambda: send_from_all(PROGRAMMER, [f"PIN {LEVEL} {shader}" for shader in SHADERS]))
    assert timed("status", lambda: exchange(PROGRAMMER, ["STATUS"]))[4:] == [
        f"pin {LEVEL} {shader}" for shader in SHADERS
    ]

    # A thousand of them have a variant, and the screen has room for 900.
    send_from_all(TESTER, [f"TIME 1 pc farm {shader} - 1 -" for shader in SHADERS[::100]])
    assert timed("plan", lambda: exchange(PROGRAMMER, [f"PLAN {LEVEL} pc"]))[3:] == [
        f"{'prepare' if i < 900 else 'stutter'} {shader} - time=1 chance=0.00% level={LEVEL} merged=1 pinned=yes"
        for i, shader in enumerate(SHADERS[::100])
    ]

    # Only a new pin is refused, on any screen, and an UNPIN makes room for just one of those that race.
    last = ["PIN cave hero", f"PIN {LEVEL} {SHADERS[0]}", "PIN yard hero", f"UNPIN {LEVEL} {SHADERS[0]}"]
    assert exchange(PROGRAMMER, last) == ["ERR full", "OK", "ERR no_screen", "OK"]
    with ThreadPoolExecutor(8) as programmers:
        replies = programmers.map(lambda i: exchange(PROGRAMMER, [f"PIN cave hero{i}"]), range(8))
        assert sorted(replies) == [["ERR full"]] * 7 + [["OK"]]

    # At the quota of screens, removing one that has no pins makes room for one more.
    send_from_all(PROGRAMMER, [f"SCREEN level{i} 0" for i in range(9_998)])
    last = [f"SCREEN {LEVEL} -", "SCREEN yard -", "SCREEN yard 0", "SCREEN level0 -", "SCREEN yard 0", "SCREEN level0 0"]
    assert exchange(PROGRAMMER, last) == ["ERR pinned", "OK", "ERR full", "OK", "OK", "ERR full"]
finally:
    server.terminate()
assert server.wait(30) == 0
