#!/usr/bin/env python3
"""Moves or replaces FOLDER's name once a run has entered the folder.

That's too late to matter. The run can't refuse, and has to report on the folder that it began with,
however that was named.
"""
import itertools
import os

from runs import run_held, run_watched


def make_release(folder, last):
    """The links before the last one keep the program busy."""
    os.makedirs(folder)
    for number in range(20_000):
        os.symlink(".", f"{folder}/m{number}")
    os.symlink(last, f"{folder}/z")


# Each release has a way out, but the old one's names with the new one's targets have none.
make_release("old", last="..")
make_release("new", last=".")
os.symlink("..", "new/added")
os.symlink("old", "current")
os.symlink("new", "next")
outcome = run_watched("current", lambda run: os.rename("next", "current"))
assert outcome == (1, """\
outside: z
  1. z -> ..
  a ".." in the target of z steps out of the deployment folder
  it leads to ..

FAILED: 1 outside, 0 looping, 0 dangling, 0 unresolved, and 20,000 sound links
""", ""), outcome

# This release has a folder and links to read after the change, one with the longest allowed path.
release = "site/releases/1"
make_release(release, last="y")
longest = "y/" + ("d" * 250 + "/") * 8 + "e" * 38
os.makedirs(os.path.dirname(f"{release}/{longest}"))
os.symlink(".", f"{release}/{longest}")
os.symlink("../..", f"{release}/y/out")
report = """\
outside: y/out
  1. y/out -> ../..
  a ".." in the target of y/out steps out of the deployment folder
  it leads to ..

FAILED: 1 outside, 0 looping, 0 dangling, 0 unresolved, and 20,002 sound links
"""

os.symlink("releases/1", "site/current")
os.symlink("site", "live")
steps = ["live", "site", "site/current", "site/releases", release]
names = [release, "site/current", "live/current/", "live/current/../1"]
names += [f"{os.getcwd()}/live/current", "./" * 2030 + release]


def take_away(step):
    os.rename(step, f"{step}.aside")


def replace_with_folder(step):
    take_away(step)
    os.mkdir(step)


def replace_with_link(step):
    take_away(step)
    os.symlink(os.path.abspath("new"), step)


def put_back(step):
    if os.path.islink(step):
        os.unlink(step)
    elif os.path.exists(step):
        os.rmdir(step)
    os.rename(f"{step}.aside", step)


wrong = []
changes = [take_away, replace_with_folder, replace_with_link]
cases = list(itertools.product(names, steps, changes))
for name, step, change in cases:
    if run_watched(name, lambda run: change(step)) != (1, report, ""):
        wrong.append((name[-40:], step, change.__name__))
    put_back(step)
assert not wrong, f"{len(wrong)} of {len(cases)} reports are wrong: {wrong}"

# A FILE may keep the run waiting, as a pipe does, and the name may change meanwhile.
for change in changes:
    outcome = run_held(["site/current"], lambda run: change("site/current"), contents="# None\n")
    assert outcome == (1, report.replace(", and", ", 0 allowed, and"), ""), (change, outcome)
    put_back("site/current")
