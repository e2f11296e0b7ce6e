#!/usr/bin/env python3
"""Checks that a FILE that's named through FOLDER comes from the release that's being checked."""
import os

from runs import exchange, finish, run_held, start


def make_release(folder, link, place):
    os.mkdir(folder)
    os.symlink(link, f"{folder}/l")
    with open(f"{folder}/places", "w") as places:
        places.write(f"{place}\n")


def refusal(file):
    return 2, "", f"linktrace: can't be sure that {file} is from the release that's being checked\n"


# Each fails with its own places, and would pass with the other's.
make_release("A", link="/a", place="/b")
make_release("B", link="/b", place="/a")
os.symlink("A", "current")
os.symlink("B", "next")

arguments = ["current", "--allow-from", "current/places"]
undisturbed = finish(start(*arguments))
assert undisturbed[0] == 1 and undisturbed[1].startswith("unused: /b\n"), undisturbed
outcome = run_held(arguments, lambda run: exchange("current", "next"))
assert outcome in [undisturbed, refusal("current/places")], outcome
