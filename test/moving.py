#!/usr/bin/env python3
"""Moves FOLDER on to another release just as a run begins.

The run has to report on one of the two, or else refuse and give that as the reason.
"""
import os

from runs import finish, moments, run_disturbed, start


def point_current(to):
    os.symlink(to, "next")
    os.rename("next", "current")


def check(outcome, name):
    changed = (2, "", f"linktrace: {name} changed as the run began\n")
    assert outcome in [*reports, changed], outcome


os.mkdir("one")
os.mkdir("two")
os.symlink(".", "two/here")
reports = [finish(start(release)) for release in ["one", "two"]]
assert [code for code, _, _ in reports] == [0, 0], reports

for delay in moments(200, ["one"]):
    point_current("one")
    check(run_disturbed(["current"], delay, lambda run: point_current("two")), "current")
