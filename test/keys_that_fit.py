#!/usr/bin/env python3
"""Checks how many keys the built server takes under each memory limit, which a scene lacks."""
from harness import ask, ask_many, new_key, running, set_up


def check_keys_that_fit():
    set_up("roomy")
    with running(folder="roomy", memory="64M"):
        replies = ask_many([f"once {new_key()} 1" for _ in range(100_000)])
        assert all(reply.startswith("ids ") for reply in replies)


def check_only_whole_mib_count(memory, fit):
    set_up(memory)
    with running(folder=memory, memory=memory):
        *given, refused = ask_many([f"once k{number} 1" for number in range(fit + 1)], window=1)
        assert all(reply.startswith("ids ") for reply in given) and refused == "error unavailable"


def check_lower_limit_keeps_keys():
    set_up("lowered")
    keys = [f"k{number}" for number in range(20_000)]
    with running(folder="lowered", memory="64M", shuts_down=True):
        given = ask_many([f"once {key} 1" for key in keys])
        assert all(reply.startswith("ids ") for reply in given)

    with running(folder="lowered", memory="16M"):
        assert ask_many([f"find {key}" for key in keys]) == given
        assert ask("t renew k1 604800").startswith("t until ")
        assert ask("t once k1 2") == "t error conflict\n"
        assert ask("t next 1").startswith("t ids ")
        assert ask("t once z 1") == "t error unavailable\n"

    with running(folder="lowered", memory="16M", more=["--max-keys", "20000"]):
        assert ask("t once z 1") == "t error full\n"


check_keys_that_fit()
check_only_whole_mib_count("17407K", fit=16_000)
check_only_whole_mib_count("17408K", fit=18_000)
check_lower_limit_keeps_keys()
