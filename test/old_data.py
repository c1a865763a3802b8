#!/usr/bin/env python3
"""Opens a data folder that was saved before samples were kept, and goes on reporting to it.

The server of that time made before_samples.tar.gz from these lines:

    BUILD 1
    SCREEN hub 100000
    ENTER 1 pc a 1 hub
    USE 1 pc a hub rock - 50000 vs=30000
    USE 1 pc a hub moss - 0 fs=0
    USE 1 pc a hub fern - 1000 -
"""
import shutil
from pathlib import Path

from client import PROGRAMMER, TESTER, Server, exchange, send_all


def report(sessions, used):
    for session in sessions:
        send_all(TESTER, [f"ENTER 1 pc {session} 1 hub", f"USE 1 pc {session} hub {used}"])


def plan():
    return exchange(PROGRAMMER, ["PLAN hub pc"])


def time_of(shader):
    [words] = [line.split() for line in plan() if line.startswith(f"prepare {shader} ")]
    return int(words[3].removeprefix("time="))


shutil.unpack_archive(Path(__file__).with_name("before_samples.tar.gz"))
with Server() as server:
    assert plan() == [
        "OK 5",
        "list build=1 allowance=100000 time=81000 stutter_before=81000 stutter_after=0",
        "level hub chance=100.00% sessions=1",
        "prepare rock - time=80000 chance=100.00% level=hub merged=1",
        "prepare fern - time=1000 chance=100.00% level=hub merged=1",
        "stutter moss - time=0 chance=100.00% level=hub merged=1 untimed=2",
    ], plan()

    # A saved time is never a freak, and doesn't excuse a new one.
    report("bcd", "rock - 100 vs=100")
    report("e", "rock - 50001 vs=30001")
    assert time_of("rock") == 80_000

    # A saved 0 is no timing, so its session can still send a first one.
    report("a", "moss - 70 fs=5")
    assert time_of("moss") == 75

    # If the saved time were in the sample, the usual time would be 1000.
    report("bc", "fern - 1000 -")
    report("de", "fern - 5000 -")
    assert time_of("fern") == 5_000

    # An old report that's sent again joins the sample, but only once.
    report("aaa", "fern - 1000 -")
    assert time_of("fern") == 1_000
    report("f", "fern - 5000 -")
    assert time_of("fern") == 5_000

    # A new build can borrow the saved times.
    send_all(PROGRAMMER, ["SHADER 1 rock r1", "SHADER 2 rock r1", "BORROW 2 1", "BUILD 2"])
    assert time_of("rock") == 80_000

    # Its screen takes a pin.
    send_all(PROGRAMMER, ["PIN hub rock"])
    assert plan()[4].startswith("prepare rock ") and plan()[4].endswith(" pinned=yes"), plan()

    before = plan()
    server.crash_and_restart()
    assert plan() == before
