#!/usr/bin/env python3
"""Checks the built server on real sockets and a real disk: bursts, kills, keys and the largest requests.

The test runner sets PROGRAM and PORT. This reads identifiers as README.md says to, and not with
the server's own code. Each check has a folder of its own, so they can run in any order.
"""
import itertools
import os
import random
import socket
import subprocess
import tarfile
import time
from concurrent.futures import ThreadPoolExecutor
from datetime import datetime

from harness import (MAX_AHEAD_MS, SERVER, ask, ask_many, command, new_key, new_socket, running,
                     set_up)

EPOCH_MS = 1546300800000
MAX_COUNT = 4096
CALLERS = 8

# The last build without --init wrote this folder, as server 7, and was killed. Its one batch ended
# at OLD_LAST, in 2086, so only the saved ceiling can put a new batch after it.
OLD_FOLDER = os.path.join(os.path.dirname(__file__), "fixtures", "before_init.tar.gz")
OLD_LAST = 9000000000003960931

# The last build without keys wrote this one in the same way, with a batch on 2027-01-08.
KEYLESS_FOLDER = os.path.join(os.path.dirname(__file__), "fixtures", "before_keys.tar.gz")
KEYLESS_LAST = 1061619393747775587
DEFAULT_MAX_KEYS = 100_000
MAX_SECONDS = 2_592_000


def tick_now():
    return time.time_ns() // 1_000_000 - EPOCH_MS


def call_until_killed(server, batches):
    """Asks for batches as fast as it can, some with hints on either side of the limit."""
    with new_socket(timeout=0.5) as caller:
        for tag in itertools.count():
            count = random.choice([1, 100, MAX_COUNT])
            lead = random.choice([MAX_AHEAD_MS - 50, MAX_AHEAD_MS + 50, 10**9])
            hint = (tick_now() + lead) << 22 if tag % 10 == 0 else 0
            try:
                caller.send(f"{tag} next {count} after {hint}".encode())
                while (reply := caller.recv(1024).decode().split())[0] != str(tag):
                    pass
            except (socket.timeout, ConnectionRefusedError):
                if server.poll() is not None:
                    return
                continue

            assert reply[1] in ("ids", "wait"), reply
            if reply[1] == "ids":
                first, last = int(reply[2]), int(reply[3])
                assert last - first + 1 == count and first > hint, reply
                assert first >> 12 == last >> 12 and (first >> 12) % 1024 == SERVER, reply
                assert last >> 22 <= tick_now() + MAX_AHEAD_MS, f"too far ahead: {reply}"
                batches.append((first, last))


def burst_and_kill(folder):
    """Returns the batches of one run of the server, in order."""
    by_caller = [[] for _ in range(CALLERS)]

    # The server is killed first, while the callers are still asking.
    with ThreadPoolExecutor(CALLERS) as pool, running(folder=folder) as server:
        calls = [pool.submit(call_until_killed, server, batches) for batches in by_caller]
        deadline = time.monotonic() + 30
        while min(map(len, by_caller)) < 200 and not any(call.done() for call in calls):
            assert time.monotonic() < deadline, "the callers got too few batches"
            time.sleep(0.01)

    for call, batches in zip(calls, by_caller):
        call.result()
        check_order(batches)
    return sorted(itertools.chain(*by_caller))


def check_order(batches):
    for earlier, later in zip(batches, batches[1:]):
        assert earlier[1] < later[0], f"{later} doesn't follow {earlier}"


def check_bursts_and_kills():
    set_up("bursts")
    check_order([batch for _ in range(4) for batch in burst_and_kill("bursts")])


def check_extremes_and_shutdown():
    set_up("extremes")
    with running(folder="extremes", shuts_down=True):
        ask_extremes()
        second = subprocess.run(command(0, "extremes"), timeout=30)
        assert second.returncode == 3, f"a second server on the folder gave {second.returncode}"


def ask_extremes():
    tag = "t" * 64
    largest = 2**63 - 1
    assert ask(f"{tag} decode {largest}".ljust(512)) == (
        f"{tag} parts 2088-09-06T15:47:35.551Z 1023 4095\n")
    assert ask("t bounds 0000-01-01T00:00:00Z 9999-12-31T23:59:59.999999999Z") == (
        f"t range {0:019} {largest}\n")
    assert ask(f"t next {MAX_COUNT} after {largest}") == "t error exhausted\n"

    # The first reply is to the last datagram, so the largest one that UDP allows got none.
    with new_socket(timeout=10) as caller:
        caller.send(b"large decode 1".ljust(65507))
        caller.send(b"small decode 1")
        assert caller.recv(1024).startswith(b"small parts ")


def check_old_folder():
    with tarfile.open(OLD_FOLDER) as archive:
        archive.extractall()

    with running(number=7, folder="old", max_ahead="876000h"):
        reply = ask("t next 100").split()
        assert reply[1] == "ids" and int(reply[2]) > OLD_LAST, reply


def renew_many(keys, seconds, has_one_answer):
    """Returns each key's end, as a tick."""
    replies = ask_many([f"renew {key} {seconds}" for key in keys], has_one_answer=has_one_answer)
    ends = (datetime.strptime(reply, "until %Y-%m-%dT%H:%M:%S.%f%z") for reply in replies)
    return [round(end.timestamp() * 1000) - EPOCH_MS for end in ends]


def check_most_keys():
    with tarfile.open(KEYLESS_FOLDER) as archive:
        archive.extractall("keyless")

    keys = [new_key() for _ in range(DEFAULT_MAX_KEYS)]
    options = dict(number=7, folder="keyless/old", max_ahead="1s")
    with running(**options):
        replies = ask_many([f"once {key} 1" for key in keys])
        for reply in replies:
            word, first, *last = reply.split()
            assert word == "ids" and last == [first] and int(first) > KEYLESS_LAST, reply
        assert len(set(replies)) == len(keys), "two keys have the same identifier"
        assert ask(f"t once {'x' * 64} 1") == "t error full\n"

        # A renewal that's sent again counts from a later time.
        earliest = tick_now() + MAX_SECONDS * 1000
        told = renew_many(keys, MAX_SECONDS, has_one_answer=False)
        latest = tick_now() + MAX_SECONDS * 1000
        assert earliest <= min(told) and max(told) <= latest, "a key has the wrong end"

    with running(**options):
        assert ask_many([f"find {key}" for key in keys]) == replies, "a key lost its identifier"
        kept = renew_many(keys, 1, has_one_answer=True)
        assert all(was <= end <= latest for was, end in zip(told, kept)), "a renewal was lost"
        assert ask(f"t once {'x' * 64} 1") == "t error full\n"


def check_limit_is_exact():
    """A key mustn't count twice between its sync and its reply. Only real timing reaches that."""
    set_up("exact")
    for held in range(100, 2100, 100):
        with running(folder="exact", max_ahead="1h", more=["--max-keys", str(held)]):
            replies = ask_many([f"once key-{number} 1" for number in range(held - 100, held)])
            assert all(reply.startswith("ids ") for reply in replies), replies
            assert ask("t once another 1") == "t error full\n"


def check_renewals_count_once():
    """New keys get all the room that's left, while 2,000 others are being renewed."""
    set_up("renewed")
    options = dict(folder="renewed", max_ahead="1h", more=["--max-keys", "4000"])
    with running(**options):
        replies = ask_many([f"once key-{number} 1" for number in range(2000)])
        assert all(reply.startswith("ids ") for reply in replies), replies

    with running(**options):
        requests = [request for number in range(2000)
                    for request in (f"renew key-{number} {MAX_SECONDS}", f"once new-{number} 1")]
        words = [reply.split()[0] for reply in ask_many(requests, has_one_answer=False)]
        assert words == ["until", "ids"] * 2000, set(words)
        assert ask("t once another 1") == "t error full\n"


check_old_folder()
check_most_keys()
check_bursts_and_kills()
check_extremes_and_shutdown()
check_limit_is_exact()
check_renewals_count_once()
