"""Starts the server in PROGRAM on PORT, and talks to it. The scripts in test/ and slow/ share this."""
import os
import secrets
import socket
import subprocess
import threading
import time

PORT = int(os.environ["PORT"])
TESTER, PROGRAMMER = secrets.token_hex(16), secrets.token_hex(16)
TOKENS = {"TESTERS": f"lab:{TESTER}", "PROGRAMMERS": f"ann:{PROGRAMMER}"}


def start_server(**settings):
    server = subprocess.Popen(
        [os.environ["PROGRAM"], "--listen", f"127.0.0.1:{PORT}"],
        env={**os.environ, **TOKENS, "BACKUP_SENT": "none", **settings},
        stdout=subprocess.PIPE,
    )
    assert server.stdout.readline().startswith(b"listening on")
    return server


def exchange(token, lines):
    """Sends the lines without waiting, and returns the lines of all the replies."""
    with socket.create_connection(("127.0.0.1", PORT), timeout=300) as client:

        def write():
            client.sendall("".join(f"{line}\n" for line in [f"AUTH {token}", *lines]).encode())
            client.shutdown(socket.SHUT_WR)

        writer = threading.Thread(target=write)
        writer.start()
        replies = client.makefile().read().splitlines()
        writer.join()
    assert replies[0].startswith("OK"), replies[0]
    return replies[1:]


def send_all(token, lines):
    replies = exchange(token, lines)
    assert replies == ["OK"] * len(lines), set(replies)


def timed(title, work):
    start = time.monotonic()
    result = work()
    print(f"{title}: {time.monotonic() - start:.2f} s", flush=True)
    return result
