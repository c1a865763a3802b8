"""Starts the server in PROGRAM on PORT, and talks to it. The scripts in test/ and slow/ share this."""
import os
import secrets
import socket
import subprocess
import threading
import time
from concurrent.futures import ThreadPoolExecutor

PORT = int(os.environ["PORT"])
TESTER, PROGRAMMER = secrets.token_hex(16), secrets.token_hex(16)
TOKENS = {"TESTERS": f"lab:{TESTER}", "PROGRAMMERS": f"ann:{PROGRAMMER}"}
MACHINES = 16


class Server:
    """Runs the server for the length of a `with` block, and expects it to shut down cleanly.

    The settings are environment variables.
    """

    def __init__(self, **settings):
        self.settings = settings

    def __enter__(self):
        self._start(self.settings)
        return self

    def __exit__(self, failure, *_):
        if failure:
            self.process.terminate()
        else:
            self._stop()

    def restart(self, **settings):
        self._stop()
        self._start(settings)

    def crash_and_restart(self):
        self.process.kill()
        self.process.wait()
        self._start(self.settings)

    def _start(self, settings):
        self.settings = settings
        self.process = subprocess.Popen(
            [os.environ["PROGRAM"], "--listen", f"127.0.0.1:{PORT}"],
            env={**os.environ, **TOKENS, "BACKUP_SENT": "none", **settings},
            stdout=subprocess.PIPE,
        )
        assert self.process.stdout.readline().startswith(b"listening on")

    def _stop(self):
        self.process.terminate()
        assert self.process.wait(30) == 0


def exchange(token, lines):
    """Sends the lines without waiting, and returns the lines of all the replies."""
    with socket.create_connection(("127.0.0.1", PORT), timeout=300) as client:

        def write():
            client.sendall("".join(f"{line}\n" for line in [f"AUTH {token}", *lines]).encode())
            client.shutdown(socket.SHUT_WR)

        writer = threading.Thread(target=write)
        writer.start()
        replies = client.makefile().read().splitlines()
        writer.join()
    assert replies[0].startswith("OK"), replies[0]
    return replies[1:]


def send_all(token, lines):
    """Expects each line to be accepted."""
    lines = list(lines)
    replies = exchange(token, lines)
    assert replies == ["OK"] * len(lines), set(replies)


def dealt(lines, machines=MACHINES):
    """Shares the lines out, as a batch for each machine."""
    return [lines[machine::machines] for machine in range(machines)]


def on_machines(work, batches, machines=MACHINES):
    """Returns the result of the work for each batch, with that many machines working at once."""
    with ThreadPoolExecutor(machines) as pool:
        return list(pool.map(work, batches))


def send_from_machines(token, batches, machines=MACHINES):
    """Sends each batch of lines on a connection of its own, and expects them to be accepted."""
    on_machines(lambda lines: send_all(token, lines), batches, machines)


def timed(title, work):
    start = time.monotonic()
    result = work()
    print(f"{title}: {time.monotonic() - start:.2f} s", flush=True)
    return result


def timed_plan(screen, hardware, title="plan"):
    start = time.monotonic()
    lines = timed(title, lambda: exchange(PROGRAMMER, [f"PLAN {screen} {hardware}"]))
    assert time.monotonic() - start < 60, "it's past half of the time that a plan may take"
    return lines
