#!/usr/bin/env python3
"""The longer checks of memory, which take about five minutes and need strace.

Run `stet build`, and then from an empty folder:

    PROGRAM=PROJECT/tmp/main PORT=7400 PROJECT/slow/limits.py
"""
import itertools
import os
import subprocess
import sys
import time

sys.path.insert(0, os.path.join(os.path.dirname(__file__), "..", "test"))
from harness import ask_many, keep_in_flight, new_key, running, set_up
from key_churn import check_churn

MOST_KEYS = ["--max-keys", "1000000"]


def check_keys_lapse_in_full_memory():
    set_up("lapsing")
    with running(folder="lapsing", memory="32M", more=[*MOST_KEYS, "--keep", "40s"]):
        first_end = time.monotonic() + 40
        requests = (f"once {new_key()} 1" for _ in itertools.count())
        late = {reply.split()[0] for _, reply in keep_in_flight(requests, seconds=70)
                if time.monotonic() > first_end}
        assert "ids" in late, "no key got a batch after the first ones lapsed"


def check_most_keys_fit():
    set_up("most")
    keys = [new_key() for _ in range(1_000_000)]
    with running(folder="most", memory="512M", more=MOST_KEYS):
        replies = ask_many([f"once {key} 1" for key in keys])
        assert all(reply.startswith("ids ") for reply in replies)

    with running(folder="most", memory="512M", more=MOST_KEYS):
        assert ask_many([f"find {key}" for key in keys]) == replies


def check_doubts_fit():
    """Each sync fails slowly, so it leaves every renewal that waited for it in doubt."""
    set_up("doubts")
    keys = [new_key() for _ in range(16_000)]
    with open("doubts.log", "w") as log, running(folder="doubts", memory="16M", log=log) as server:
        ask_many([f"once {key} 1" for key in keys], window=1)
        faults = subprocess.Popen(
            ["strace", "-f", "-o", os.devnull, "-p", str(server.pid), "-e", "trace=fdatasync",
             "-e", "inject=fdatasync:error=EIO:delay_enter=100000"], stderr=subprocess.PIPE)
        try:
            assert b"attached" in faults.stderr.readline()
            renewals = (f"renew {key} 604800" for key in itertools.cycle(keys))
            for _, reply in keep_in_flight(renewals, seconds=90, window=200):
                assert reply == "error unavailable", reply
        finally:
            faults.terminate()
            faults.wait()

        time.sleep(3)
        renewed = ask_many([f"renew {key} 604800" for key in keys], window=1)
        assert all(reply.startswith("until ") for reply in renewed)

    with open("doubts.log") as log:
        assert "task stopped" not in log.read(), "memory ran out"


check_keys_lapse_in_full_memory()
check_most_keys_fit()
check_doubts_fit()

# The gate's build has more code, which leaves too little of its 16M for this many.
check_churn("overfull", held_before=50_000)
