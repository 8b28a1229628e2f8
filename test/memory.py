#!/usr/bin/env python3
"""Checks the built server under small memory limits, which a scene doesn't have."""
import random
import time

from harness import ask, ask_many, keep_in_flight, new_key, running, set_up


def check_more_keys_than_fit():
    set_up("filled")
    with running(folder="filled", memory="16M"):
        keys = [new_key() for _ in range(150_000)]
        replies = ask_many([f"once {key} 1" for key in keys], window=1)
        given = {key: reply for key, reply in zip(keys, replies) if reply.startswith("ids ")}
        assert given and set(replies) - set(given.values()) <= {"error unavailable", "error full"}
        assert ask("t next 1").startswith("t ids ")
        assert ask_many([f"find {key}" for key in given]) == list(given.values())

    with running(folder="filled", memory="16M"):
        assert ask_many([f"find {key}" for key in given]) == list(given.values())
        ask_many([f"once {new_key()} 1" for _ in range(50_000)], window=1)


def check_keys_that_fit():
    set_up("roomy")
    with running(folder="roomy", memory="64M"):
        replies = ask_many([f"once {new_key()} 1" for _ in range(100_000)])
        assert all(reply.startswith("ids ") for reply in replies)


def any_requests(keys):
    while True:
        yield f"once {new_key()[:random.choice([16, 64, 64])]} 1"
        yield random.choice(["next 1", f"find {random.choice(keys)}",
                             f"renew {random.choice(keys)} {random.randint(1, 8)}"])


def check_any_load(folder, held_before):
    """Keys come, go and are renewed in the least memory that a server can be given. It stays up,
    keeps the keys that it gave, and takes new ones again when old ones have lapsed."""
    set_up(folder)
    with running(folder=folder):
        kept = {key: ask(f"t once {key} 1") for key in (new_key() for _ in range(100))}

    # With more memory, it may have taken more keys than it would now.
    keys = [new_key() for _ in range(held_before)]
    with running(folder=folder, max_ahead="1h", more=["--keep", "10s"]):
        ask_many([f"once {key} 1" for key in keys])

    options = ["--keep", "8s", "--max-keys", "1000000"]
    with running(folder=folder, memory="16M", max_ahead="1h", more=options):
        for request, reply in keep_in_flight(any_requests(keys), seconds=12):
            assert reply.startswith(("ids ", "until ", "unknown", "error unavailable")), reply
            if request.startswith("once ") and reply.startswith("ids "):
                keys.append(request.split()[1])

        deadline = time.monotonic() + 30
        while not ask_many([f"once {new_key()} 1"])[0].startswith("ids "):
            assert time.monotonic() < deadline, "lapsed keys didn't make room"
            time.sleep(0.1)

        assert ask("t next 1").startswith("t ids ")
        assert {key: ask(f"t find {key}") for key in kept} == kept


if __name__ == "__main__":
    check_more_keys_than_fit()
    check_keys_that_fit()
    check_any_load("new", held_before=1)
    check_any_load("overfull", held_before=35_000)
