#!/usr/bin/env python3
"""Kills the sandbox's process. The run has to give the report that it would have, or else none."""
import os
import signal

from runs import run_held


def children(process):
    with open(f"/proc/{process}/task/{process}/children") as listed:
        return [int(child) for child in listed.read().split()]


def kill_sandbox(run):
    """The process that runs the C code is the program's grandchild."""
    for child in children(run.pid):
        for sandbox in children(child):
            os.kill(sandbox, signal.SIGKILL)


def check(outcome, undisturbed):
    assert outcome[:2] in [undisturbed[:2], (2, ""), (101, "")], (outcome, undisturbed)


os.makedirs("release/scripts")
os.symlink("../secret", "release/key")
undisturbed = run_held([".."], lambda run: None, cwd="release/scripts")
assert undisturbed[0] == 1 and undisturbed[1].startswith("outside: key\n"), undisturbed
check(run_held([".."], kill_sandbox, cwd="release/scripts"), undisturbed)
