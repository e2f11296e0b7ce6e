#!/usr/bin/env python3
"""Checks that a FILE that's named through FOLDER comes from the release that's being checked."""
import itertools
import os

from runs import finish, keep_moving, moments, move_once, run_disturbed, run_held, start


def make_release(folder, link, place):
    os.mkdir(folder)
    os.symlink(link, f"{folder}/l")
    with open(f"{folder}/places", "w") as places:
        places.write(f"{place}\n")


def refusal(file):
    return 2, "", f"linktrace: can't be sure that {file} is from the release that's being checked\n"


# Each fails with its own places, and would pass with the other's.
make_release("A", link="/a", place="/b")
make_release("B", link="/b", place="/a")
os.symlink("A", "current")
os.symlink("B", "next")

arguments = ["current", "--allow-from", "current/places"]
undisturbed = finish(start(*arguments))
assert undisturbed[0] == 1 and undisturbed[1].startswith("unused: /b\n"), undisturbed
outcome = run_held(arguments, move_once("current", "next"))
assert outcome in [undisturbed, refusal("current/places")], outcome

# The same goes for any spelling of the two, and any way from FOLDER to the file, even one that
# leaves the release and comes back by the name that moves.
for name, other in [("current", "next"), ("A", "B")]:
    for release in ["A", "B"]:
        os.symlink("places", f"{release}/inside_{name}")
        os.symlink(os.path.abspath(f"{name}/places"), f"{release}/around_{name}")
    spellings = [name, f"{name}/", f"./{name}", f".//{name}/."]
    pairs = [*itertools.product(spellings, repeat=2), [os.path.abspath(name)] * 2]
    ways = ["places", f"inside_{name}", f"around_{name}", f"../{name}/places"]
    for (folder, beginning), way in itertools.product(pairs, ways):
        file = f"{beginning}/{way}"
        arguments = [folder, "--allow-from", file]
        undisturbed = finish(start(*arguments))
        assert undisturbed[0] == 1 and "\noutside: l\n" in undisturbed[1], (arguments, undisturbed)
        outcome = run_held(arguments, move_once(name, other))
        assert outcome in [undisturbed, refusal(file)], (arguments, outcome)

# The name may move at any moment, and may move back.
for name, other in [("current", "next"), ("A", "B")]:
    reports = [finish(start(release, "--allow-from", f"{release}/places"))[:2] for release in "AB"]
    arguments = [name, "--allow-from", f"{name}/places"]
    for move in [move_once, keep_moving]:
        for delay in moments(250, arguments):
            outcome = run_disturbed(arguments, delay, move(name, other))
            assert outcome[:2] in [*reports, (2, "")], (arguments, outcome)
