#!/usr/bin/env python3
"""Runs a playtest against the built server, with many machines at once, and checks every list.

    run.py [SESSIONS LEVELS VARIANTS_PER_LEVEL]
"""
import random
import sys

from client import PROGRAMMER, TESTER, Server, exchange, send_all, send_from_machines, timed

SESSIONS, LEVELS, PER_LEVEL = map(int, sys.argv[1:] or (16, 12, 400))
ALLOWANCE = PER_LEVEL * 8_000


def pieces_of(variant):
    """Each vertex stage is shared across the game, and each fragment stage by four variants."""
    vertex, fragment = variant % 97, variant // 4
    return {f"vs{vertex}": 5_000 + vertex * 100, f"fs{fragment}": 1_000 + fragment * 7_919 % 60_000}


def own_time_of(variant):
    return 500 + variant * 104_729 % 9_000


def play(session):
    """Wanders through the levels. Neighbors have half their variants in common."""
    rng, seen, lines, level = random.Random(session), set(), [], session % LEVELS
    for step in range(1, 7):
        lines.append(f"ENTER b2 low s{session} {step} level{level}")
        for i in range(PER_LEVEL):
            variant = level * PER_LEVEL // 2 + i
            if variant in seen or rng.random() > (i % 10 + 1) / 10:
                continue
            seen.add(variant)
            pieces = ",".join(f"{name}={micros}" for name, micros in pieces_of(variant).items())
            lines.append(
                f"USE b2 low s{session} level{level} lit id={variant},debug={rng.randrange(2)}"
                f" {own_time_of(variant)} {pieces}"
            )
        level = (level + rng.choice([1, 1, 1, 2, -1])) % LEVELS
    return lines


def check_plan(lines):
    assert lines[0] == f"OK {len(lines) - 1}", lines[0]
    summary = dict(field.split("=") for field in lines[1].split()[1:])
    listed = [line.split() for line in lines if line.startswith("prepare ")]
    assert listed and all(words[1] == "lit" for words in listed)

    variants = [int(words[2].removeprefix("id=")) for words in listed]
    pieces = {name: micros for variant in variants for name, micros in pieces_of(variant).items()}
    total = sum(map(own_time_of, variants)) + sum(pieces.values())
    assert len(set(variants)) == len(variants)
    assert total == int(summary["time"]) <= ALLOWANCE, (total, summary)
    assert int(summary["stutter_after"]) < int(summary["stutter_before"])


def check_largest_report():
    """Every name, list and time is at its limit."""
    name, hour = "n" * 128, 3_600_000_000
    settings = ",".join(f"{i:0119}={'v' * 120}" for i in range(17))
    pieces = ",".join(f"{i:0128}={hour}" for i in range(64))
    assert len(settings) == 4096
    for number in range(10):  # a full sample, and a later session
        session = f"{name} {name} {number:0128}"
        send_all(TESTER, [f"ENTER {session} 1 {name}", f"USE {session} {name} {name} {settings} {hour} {pieces}"])
    send_all(PROGRAMMER, [f"BUILD {name}", f"SCREEN {name} {hour}"])
    plan = exchange(PROGRAMMER, [f"PLAN {name} {name}"])
    assert plan[-1].startswith(f"stutter {name} {settings} time={65 * hour} "), plan

    # A build with the most lenders gets the same stutter from the last of them.
    borrower, lenders = "b" * 128, ",".join([*(f"{i:0128}" for i in range(7)), name])
    send_all(PROGRAMMER, [f"SHADER {build} {name} {name}" for build in (name, borrower)])
    send_all(PROGRAMMER, [f"BORROW {borrower} {lenders}", f"BUILD {borrower}"])
    send_all(TESTER, [f"TIME {borrower} {name} {name} {name} {settings} {hour} {pieces}"])
    assert exchange(PROGRAMMER, [f"PLAN {name} {name}"])[-1] == plan[-1]


def check_borrowing(plans):
    """A build whose only shader is unchanged gets its lender's plans."""
    send_all(PROGRAMMER, ["SHADER b2 lit l1", "SHADER b3 lit l1", "BORROW b3 b2", "BUILD b3"])
    for borrowed, plan in zip(timed(f"{len(screens)} borrowed plans", fetch_plans), plans):
        assert borrowed[1:3] == [plan[1].replace("=b2 ", "=b3 "), "borrowed b2 unchanged=1 changed=0 gone=0"]
        assert borrowed[3:] == plan[2:]


def fetch_plans():
    return [exchange(PROGRAMMER, [f"PLAN {screen} low"]) for screen in screens]


screens = [f"level{level}" for level in range(0, LEVELS, 2)]
sessions = [play(session) for session in range(SESSIONS)]
with Server() as server:
    send_all(PROGRAMMER, ["BUILD b2", "IGNORE * debug", *(f"SCREEN {s} {ALLOWANCE}" for s in screens)])
    send_all(TESTER, ["ENTER b1 low s0 1 level0", "USE b1 low s0 level0 outdated - 1 -"])
    timed(f"{sum(map(len, sessions))} reports", lambda: send_from_machines(TESTER, sessions))

    plans = timed(f"{len(screens)} plans", fetch_plans)
    for plan in plans:
        check_plan(plan)

    # Neither a crash nor a whole session that's sent again changes any plan.
    timed("restart", server.crash_and_restart)
    timed(f"{len(sessions[0])} reports again", lambda: send_all(TESTER, sessions[0]))
    assert fetch_plans() == plans

    check_borrowing(plans)
    check_largest_report()
    timed("forgetting", lambda: send_all(PROGRAMMER, ["FORGET b2"]))
