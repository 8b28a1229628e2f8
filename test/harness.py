"""Starts the built server and calls it, for the scripts. They're given PROGRAM and PORT."""
import itertools
import os
import socket
import subprocess

ADDRESS = ("127.0.0.1", int(os.environ["PORT"]))
SERVER = 1023
MAX_AHEAD_MS = 400


def command(port, number=SERVER, folder="data", max_ahead=f"{MAX_AHEAD_MS}ms", more=()):
    return [os.environ["PROGRAM"], "--listen", f"127.0.0.1:{port}", "--server", str(number),
            "--data", folder, "--max-ahead", max_ahead, *more]


def set_up():
    done = subprocess.run(command(ADDRESS[1]) + ["--init"], stdout=subprocess.PIPE, text=True,
                          timeout=30)
    assert (done.returncode, done.stdout) == (0, f"set up server {SERVER}\n"), done


def start_server(**options):
    server = subprocess.Popen(command(ADDRESS[1], **options), stdout=subprocess.PIPE, text=True)
    assert server.stdout.readline().startswith("listening on "), "the server didn't start"
    return server


def new_socket(timeout):
    caller = socket.socket(socket.AF_INET, socket.SOCK_DGRAM)
    caller.settimeout(timeout)
    caller.connect(ADDRESS)
    return caller


def ask(request):
    with new_socket(timeout=10) as caller:
        caller.send(request.encode())
        return caller.recv(1024).decode()


def ask_many(requests, window=128, has_one_answer=True):
    """Returns each request's reply without its tag. It sends a request again if that was lost."""
    replies = [None] * len(requests)
    unsent = iter(range(len(requests)))
    waiting = set()
    timeouts = 0
    with new_socket(timeout=1) as caller:
        while True:
            for tag in itertools.islice(unsent, window - len(waiting)):
                waiting.add(tag)
                caller.send(f"{tag} {requests[tag]}".encode())
            if not waiting:
                return replies

            try:
                tag, reply = caller.recv(1024).decode().rstrip().split(" ", 1)
            except socket.timeout:
                timeouts += 1
                assert timeouts < 30, "the server has stopped answering"
                for tag in waiting:
                    caller.send(f"{tag} {requests[tag]}".encode())
                continue

            if has_one_answer:
                assert replies[int(tag)] in (None, reply), f"two answers to {requests[int(tag)]}"
            replies[int(tag)] = reply
            waiting.discard(int(tag))
