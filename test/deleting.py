#!/usr/bin/env python3
"""Checks that a release that's gone by the time it has been looked through is refused."""
import os
import shutil

from runs import run_held


def make_release():
    os.mkdir("release")
    os.symlink("../secret", "release/key")


def check_refused(outcome, name):
    assert outcome == (2, "", f"linktrace: {name} was deleted during the run\n"), outcome


make_release()
check_refused(run_held(["release"], lambda run: shutil.rmtree("release")), "release")


# It makes no difference if a sound release has taken its name.
def replace_release(run):
    shutil.rmtree("release")
    os.mkdir("release")


os.symlink("release", "current")
for name in ["release", "current"]:
    make_release()
    check_refused(run_held([name], replace_release), name)
    os.rmdir("release")

make_release()
check_refused(run_held(["."], lambda run: shutil.rmtree("release"), cwd="release"), ".")

# One that's only renamed is still checked.
make_release()
code, report, _ = run_held(["release"], lambda run: os.rename("release", "renamed"))
assert code == 1 and report.startswith("outside: key\n"), (code, report)
