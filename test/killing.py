#!/usr/bin/env python3
"""Kills the sandbox's process. The run has to give the report that it would have, or else none."""
import contextlib
import os
import signal

from runs import finish, moments, run_disturbed, run_held, start

killed = []


def children(process):
    with open(f"/proc/{process}/task/{process}/children") as listed:
        return [int(child) for child in listed.read().split()]


def kill_sandbox(run):
    """The process that runs the C code is the program's grandchild."""
    with contextlib.suppress(FileNotFoundError, ProcessLookupError):  # They may have ended.
        for child in children(run.pid):
            for sandbox in children(child):
                os.kill(sandbox, signal.SIGKILL)
                killed.append(sandbox)


def check(outcome, undisturbed):
    assert outcome[:2] in [undisturbed[:2], (2, ""), (101, "")], (outcome, undisturbed)


os.makedirs("release/scripts")
os.symlink("../secret", "release/key")
undisturbed = run_held([".."], lambda run: None, cwd="release/scripts")
assert undisturbed[0] == 1 and undisturbed[1].startswith("outside: key\n"), undisturbed
check(run_held([".."], kill_sandbox, cwd="release/scripts"), undisturbed)
assert len(killed) == 1, killed

# The kill may come at any moment, and the run may have begun in any folder. "twin" has the
# release's own names, with no way out.
for folder in ["release", "release/twin"]:
    for number in range(20):
        os.makedirs(f"{folder}/{number}")
        os.symlink("../key", f"{folder}/{number}/key")
os.symlink(".", "release/twin/key")
arguments = [os.path.abspath("release")]
undisturbed = finish(start(*arguments))
assert undisturbed[0] == 1 and "FAILED: 21 outside" in undisturbed[1], undisturbed
for cwd in [".", "release", "release/scripts", "release/twin", "/usr/bin"]:
    for delay in moments(200, arguments, cwd):
        check(run_disturbed(arguments, delay, kill_sandbox, cwd), undisturbed)
assert len(killed) >= 50, len(killed)
