#!/usr/bin/env python3
"""Runs the built server on real sockets."""
import os
import socket
import subprocess

port = int(os.environ["PORT"])
server = subprocess.Popen(
    [os.environ["PROGRAM"], "--listen", f"127.0.0.1:{port}"], stdout=subprocess.PIPE
)
try:
    assert server.stdout.readline().startswith(b"listening on")
    with socket.create_connection(("127.0.0.1", port), timeout=30) as client:
        client.sendall(b"SCREEN cave 500\n")
        assert client.makefile().readline() == "OK\n"
finally:
    server.terminate()
assert server.wait(30) == 0
