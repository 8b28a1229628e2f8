"""Starts the built server and calls it, for the scripts. They're given PROGRAM and PORT."""
import contextlib
import itertools
import os
import random
import socket
import subprocess
import time

ADDRESS = ("127.0.0.1", int(os.environ["PORT"]))
SERVER = 1023
MAX_AHEAD_MS = 400


def command(port, folder, number=SERVER, max_ahead=f"{MAX_AHEAD_MS}ms", more=()):
    return [os.environ["PROGRAM"], "--listen", f"127.0.0.1:{port}", "--server", str(number),
            "--data", folder, "--max-ahead", max_ahead, *more]


def set_up(folder):
    done = subprocess.run(command(ADDRESS[1], folder) + ["--init"], stdout=subprocess.PIPE,
                          text=True, timeout=30)
    assert (done.returncode, done.stdout) == (0, f"set up server {SERVER}\n"), done


@contextlib.contextmanager
def running(memory=None, log=None, shuts_down=False, **options):
    """Runs a server that has to stay up until the block ends. It's then killed, or with
    `shuts_down` it's sent SIGTERM, and has to exit with 0."""
    env = {**os.environ, "STET_MEMORY": memory} if memory else None
    server = subprocess.Popen(command(ADDRESS[1], **options), stdout=subprocess.PIPE, text=True,
                              stderr=log, env=env)
    try:
        assert server.stdout.readline().startswith("listening on "), "the server didn't start"
        try:
            yield server
        finally:
            assert server.poll() is None, f"the server exited with {server.returncode}"

        if shuts_down:
            server.terminate()
            assert server.wait(timeout=10) == 0, "the server didn't stop cleanly"
    finally:
        server.kill()
        server.wait()


def new_key():
    return random.randbytes(32).hex()


def new_socket(timeout):
    caller = socket.socket(socket.AF_INET, socket.SOCK_DGRAM)
    caller.settimeout(timeout)
    caller.connect(ADDRESS)
    return caller


def ask(request):
    with new_socket(timeout=10) as caller:
        caller.send(request.encode())
        return caller.recv(1024).decode()


def ask_many(requests, window=128, has_one_answer=True):
    """Returns each request's reply without its tag. It sends a request again if that was lost."""
    replies = [None] * len(requests)
    unsent = iter(range(len(requests)))
    waiting = set()
    timeouts = 0
    with new_socket(timeout=1) as caller:
        while True:
            for tag in itertools.islice(unsent, window - len(waiting)):
                waiting.add(tag)
                caller.send(f"{tag} {requests[tag]}".encode())
            if not waiting:
                return replies

            try:
                tag, reply = caller.recv(1024).decode().rstrip().split(" ", 1)
            except socket.timeout:
                timeouts += 1
                assert timeouts < 30, "the server has stopped answering"
                for tag in waiting:
                    caller.send(f"{tag} {requests[tag]}".encode())
                continue

            if has_one_answer:
                assert replies[int(tag)] in (None, reply), f"two answers to {requests[int(tag)]}"
            replies[int(tag)] = reply
            waiting.discard(int(tag))


def keep_in_flight(requests, seconds, window=1000):
    """Yields requests with their replies for that long, and doesn't send a lost one again."""
    deadline = time.monotonic() + seconds
    tags = itertools.count()
    waiting = {}
    with new_socket(timeout=0.5) as caller:
        while time.monotonic() < deadline:
            for tag in itertools.islice(tags, window - len(waiting)):
                waiting[tag] = next(requests)
                caller.send(f"{tag} {waiting[tag]}".encode())
            try:
                tag, reply = caller.recv(1024).decode().rstrip().split(" ", 1)
            except socket.timeout:
                waiting.clear()
                continue

            if request := waiting.pop(int(tag), None):
                yield request, reply
