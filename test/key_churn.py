#!/usr/bin/env python3
"""Has keys come, go and be renewed without a pause, under the smallest memory limit."""
import random
import time

from harness import ask, ask_many, keep_in_flight, new_key, running, set_up


def any_requests(keys):
    while True:
        yield f"once {new_key()[:random.choice([16, 64, 64])]} 1"
        yield random.choice(["next 1", f"find {random.choice(keys)}",
                             f"renew {random.choice(keys)} {random.randint(1, 8)}"])


def check_churn(folder, held_before):
    """The server stays up, keeps the keys that it gave, and takes new ones again when old ones have
    lapsed."""
    set_up(folder)
    with running(folder=folder):
        kept = {key: ask(f"t once {key} 1") for key in (new_key() for _ in range(100))}

    # With more memory, it may have taken more keys than it would now.
    keys = [new_key() for _ in range(held_before)]
    with running(folder=folder, max_ahead="1h", more=["--keep", "10s"]):
        ask_many([f"once {key} 1" for key in keys])

    options = ["--keep", "8s", "--max-keys", "1000000"]
    with running(folder=folder, memory="16M", max_ahead="1h", more=options):
        for request, reply in keep_in_flight(any_requests(keys), seconds=12):
            assert reply.startswith(("ids ", "until ", "unknown", "error unavailable")), reply
            if request.startswith("once ") and reply.startswith("ids "):
                keys.append(request.split()[1])

        deadline = time.monotonic() + 30
        while not ask_many([f"once {new_key()} 1"])[0].startswith("ids "):
            assert time.monotonic() < deadline, "lapsed keys didn't make room"
            time.sleep(0.1)

        assert ask("t next 1").startswith("t ids ")
        assert {key: ask(f"t find {key}") for key in kept} == kept


if __name__ == "__main__":
    check_churn("new", held_before=1)
    check_churn("overfull", held_before=35_000)
