#!/usr/bin/env python3
"""Moves FOLDER on to another release just as a run begins.

The run has to report on one of the two, or else refuse and give that as the reason.
"""
import os

from runs import finish, keep_moving, moments, move_once, run_disturbed, start


def was_stopped_before_main(outcome, folder):
    """Stet's runtime refuses a link that moves more than once while it's being looked up."""
    reason = f"can't start: {folder} goes through a link that the limits don't allow\n"
    return outcome[:2] == (2, "") and outcome[2].endswith(reason)


os.makedirs("one/app")
os.makedirs("two/app")
os.symlink(".", "two/app/here")
os.symlink("one", "current")
os.symlink("two", "next")
reports = [finish(start(release)) for release in ["one", "two"]]
assert [code for code, _, _ in reports] == [0, 0], reports

# What moves may be a link or a real folder, and FOLDER's last name or an earlier one.
for name, other in [("current", "next"), ("one", "two")]:
    for folder in [name, os.path.abspath(f"{name}/app")]:
        changed = (2, "", f"linktrace: {folder} changed as the run began\n")
        for move in [move_once, keep_moving]:
            for delay in moments(100, [folder]):
                outcome = run_disturbed([folder], delay, move(name, other))
                if move is keep_moving and was_stopped_before_main(outcome, folder):
                    continue
                assert outcome in [*reports, changed], (folder, move.__name__, outcome)
