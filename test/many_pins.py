#!/usr/bin/env python3
"""Fills the built server's quota of pins, with the longest names, and plans a screen that has them all."""
from client import PROGRAMMER, TESTER, Server, dealt, exchange, on_machines, send_all, send_from_machines, timed, timed_plan

LEVEL = "n" * 128
SHADERS = [f"{i:0128}" for i in range(100_000)]

with Server():
    send_all(PROGRAMMER, ["BUILD 1", f"SCREEN {LEVEL} 900", "SCREEN cave 0"])
    pins = [f"PIN {LEVEL} {shader}" for shader in SHADERS]
    timed("pins", lambda: send_from_machines(PROGRAMMER, dealt(pins, 64), machines=64))
    assert timed("status", lambda: exchange(PROGRAMMER, ["STATUS"]))[4:] == [
        f"pin {LEVEL} {shader}" for shader in SHADERS
    ]

    # A thousand of them have a variant, and the screen has room for 900.
    timings = [f"TIME 1 pc farm {shader} - 1 -" for shader in SHADERS[::100]]
    send_from_machines(TESTER, dealt(timings, 64), machines=64)
    assert timed_plan(LEVEL, "pc")[3:] == [
        f"{'prepare' if i < 900 else 'stutter'} {shader} - time=1 chance=0.00% level={LEVEL} merged=1 pinned=yes"
        for i, shader in enumerate(SHADERS[::100])
    ]

    # Only a new pin is refused, on any screen, and an UNPIN makes room for just one of those that race.
    last = ["PIN cave hero", f"PIN {LEVEL} {SHADERS[0]}", "PIN yard hero", f"UNPIN {LEVEL} {SHADERS[0]}"]
    assert exchange(PROGRAMMER, last) == ["ERR full", "OK", "ERR no_screen", "OK"]
    replies = on_machines(lambda i: exchange(PROGRAMMER, [f"PIN cave hero{i}"]), range(8))
    assert sorted(replies) == [["ERR full"]] * 7 + [["OK"]]
