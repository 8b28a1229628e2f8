#!/usr/bin/env python3
"""Sends the built server far more new keys than fit in the smallest memory limit."""
from harness import ask, ask_many, new_key, running, set_up


def check_more_keys_than_fit():
    set_up("filled")
    with running(folder="filled", memory="16M"):
        keys = [new_key() for _ in range(150_000)]
        replies = ask_many([f"once {key} 1" for key in keys], window=1)
        given = {key: reply for key, reply in zip(keys, replies) if reply.startswith("ids ")}
        assert given and set(replies) - set(given.values()) <= {"error unavailable", "error full"}
        assert ask("t next 1").startswith("t ids ")
        assert ask_many([f"find {key}" for key in given]) == list(given.values())

    with running(folder="filled", memory="16M"):
        assert ask_many([f"find {key}" for key in given]) == list(given.values())
        ask_many([f"once {new_key()} 1" for _ in range(50_000)], window=1)


check_more_keys_than_fit()
