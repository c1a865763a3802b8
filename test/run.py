#!/usr/bin/env python3
"""Runs the built server on real sockets."""
import os
import secrets
import socket
import subprocess

port = int(os.environ["PORT"])
tester, programmer = secrets.token_hex(16), secrets.token_hex(16)
server = subprocess.Popen(
    [os.environ["PROGRAM"], "--listen", f"127.0.0.1:{port}"],
    env={**os.environ, "TESTERS": f"lab:{tester}", "PROGRAMMERS": f"ann:{programmer}"},
    stdout=subprocess.PIPE,
)
try:
    assert server.stdout.readline().startswith(b"listening on")
    with socket.create_connection(("127.0.0.1", port), timeout=30) as client:
        client.sendall(f"AUTH {programmer}\n".encode())
        assert client.makefile().readline() == "OK programmer\n"
finally:
    server.terminate()
assert server.wait(30) == 0
