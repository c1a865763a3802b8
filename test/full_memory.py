#!/usr/bin/env python3
"""Fills the built server's memory with each kind of large row, and makes room by forgetting it."""
from itertools import product
from string import ascii_letters

from client import PROGRAMMER, TESTER, Server, exchange, send_all

NAME = "n" * 128
SESSION = f"{NAME} {NAME} {NAME}"
OTHER_LENDERS = [f"{i:0128}" for i in range(7)]
DECLARATIONS = ("SHADER", "BORROW")
MOST_SETTINGS = [f"{a}{b}=1" for a, b in product(ascii_letters, repeat=2)][:819]
LONGEST_SETTINGS = ",".join(f"{i:0119}={'v' * 120}" for i in range(17))


def most_settings(i):
    yield f"USE {SESSION} hub shader{i} {','.join(MOST_SETTINGS)} 1 -"


def some_settings(i):
    yield f"USE {SESSION} hub shader{i} {','.join(MOST_SETTINGS[:50])} 1 -"


def shared_pieces(i):
    yield f"USE {SESSION} hub shader{i} - 1 " + ",".join(f"{p:0128}=1" for p in range(64))


def unshared_pieces(i):
    yield f"USE {SESSION} hub shader{i} - 1 " + ",".join(f"{i * 64 + p:0128}=1" for p in range(64))


def full_samples(i):
    pieces = ",".join(f"{i * 64 + p:0128}=3600000000" for p in range(64))
    for s in range(10):
        yield f"ENTER {NAME} {NAME} s{s} 1 hub"
        yield f"USE {NAME} {NAME} s{s} hub shader{i} - 3600000000 {pieces}"


def first_uses(i):
    yield from steps(i)
    yield f"USE {SESSION} {i:0128} {NAME} {LONGEST_SETTINGS} 1 -"


def steps(i):
    yield f"ENTER {SESSION} {i + 2} {i:0128}"


def sessions(i):
    yield f"ENTER {NAME} {NAME} {i:0128} 1 {i:0128}"


def timings(i):
    yield f"TIME {NAME} {NAME} {i:0128} shader{i} {LONGEST_SETTINGS} 1 -"


def fingerprints(i):
    yield f"SHADER {NAME} {i:0128} {NAME}"


def lists_of_lenders(i):
    yield f"BORROW b{i:0127} {','.join([NAME, *OTHER_LENDERS])}"


def ballast(i):
    """Small rows are slow to fill the memory, so another build takes what they leave."""
    yield f"USE ballast low s1 hub shader{i} {LONGEST_SETTINGS} 1 -"


def fill(reports_of):
    """Sends enough for several of FORGET's batches. Returns True if that filled the memory."""
    for first in range(0, 6_000, 200):
        lines = [line for i in range(first, first + 200) for line in reports_of(i)]
        replies = set(exchange(PROGRAMMER if lines[0].startswith(DECLARATIONS) else TESTER, lines))
        if "ERR full" in replies:
            return True
        assert replies == {"OK"}, replies
    return False


with Server(STET_MEMORY="40M"):
    for kind in (
        most_settings, some_settings, shared_pieces, unshared_pieces, full_samples, first_uses, steps, sessions,
        timings, fingerprints, lists_of_lenders,
    ):
        print(kind.__name__, flush=True)
        send_all(TESTER, [f"ENTER {SESSION} 1 hub", "ENTER ballast low s1 1 hub"])
        assert fill(kind) or fill(ballast)
        send_all(PROGRAMMER, [f"FORGET {NAME}", "FORGET ballast"])
        send_all(PROGRAMMER, [f"FORGET {lender}" for lender in OTHER_LENDERS])
        assert exchange(PROGRAMMER, ["STATUS"]) == ["OK 0"]
    send_all(TESTER, ["ENTER b2 low s1 1 hub"])
