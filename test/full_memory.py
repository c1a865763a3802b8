#!/usr/bin/env python3
"""Fills the built server's memory with one build's reports, and makes room by forgetting it."""
from itertools import count, product
from string import ascii_letters

from client import PROGRAMMER, TESTER, exchange, send_all, start_server

MOST_SETTINGS = ",".join([f"{a}{b}=1" for a, b in product(ascii_letters, repeat=2)][:819])


def many_settings(i):
    yield f"USE b1 low s1 hub shader{i} {MOST_SETTINGS} 1 -"


def fill(reports_of):
    for first in count(0, 200):
        lines = [line for i in range(first, first + 200) for line in reports_of(i)]
        replies = set(exchange(TESTER, lines))
        if "ERR full" in replies:
            return
        assert replies == {"OK"}, replies


server = start_server(STET_MEMORY="40M")
try:
    send_all(TESTER, ["ENTER b1 low s1 1 hub"])
    fill(many_settings)
    send_all(PROGRAMMER, ["FORGET b1"])
    assert exchange(PROGRAMMER, ["STATUS"]) == ["OK 0"]
    send_all(TESTER, ["ENTER b2 low s1 1 hub"])
finally:
    server.terminate()
assert server.wait(30) == 0
