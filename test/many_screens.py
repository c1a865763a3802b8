#!/usr/bin/env python3
"""Fills the built server's quota of screens. Removing one that has no pins makes room for one more."""
from client import PROGRAMMER, Server, dealt, exchange, send_all, send_from_machines

LEVEL = "n" * 128

with Server():
    send_all(PROGRAMMER, [f"SCREEN {LEVEL} 900", f"PIN {LEVEL} hero"])
    send_from_machines(PROGRAMMER, dealt([f"SCREEN level{i} 0" for i in range(9_999)], 64), machines=64)
    last = [f"SCREEN {LEVEL} -", "SCREEN yard -", "SCREEN yard 0", "SCREEN level0 -", "SCREEN yard 0", "SCREEN level0 0"]
    assert exchange(PROGRAMMER, last) == ["ERR pinned", "OK", "ERR full", "OK", "OK", "ERR full"]
