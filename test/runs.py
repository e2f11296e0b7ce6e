"""Helpers for the scripts that disturb a run while it's under way."""
import ctypes
import os
import random
import subprocess
import time

AT_FDCWD = -100
RENAME_EXCHANGE = 2
libc = ctypes.CDLL(None, use_errno=True)


def exchange(first, second):
    """Swaps two names in one step, so that neither is ever missing."""
    result = libc.renameat2(AT_FDCWD, first.encode(), AT_FDCWD, second.encode(), RENAME_EXCHANGE)
    assert result == 0, ctypes.get_errno()


def start(*arguments, cwd=None):
    command, pipe = [os.environ["PROGRAM"], *arguments], subprocess.PIPE
    return subprocess.Popen(command, cwd=cwd, stdout=pipe, stderr=pipe, text=True)


def finish(run):
    """Returns the exit code, the report and the messages."""
    report, messages = run.communicate(timeout=60)
    return run.returncode, report, messages


def run_held(arguments, disturb, cwd=None):
    """Calls `disturb` with the run while that waits for its first FILE, which is an empty pipe."""
    pipe = os.path.abspath("held")
    os.mkfifo(pipe)
    run = start("--allow-from", pipe, *arguments, cwd=cwd)
    with open(pipe, "w"):
        disturb(run)
    outcome = finish(run)
    os.unlink(pipe)
    return outcome


def moments(count, arguments, cwd=None):
    """Draws delays that are spread over the whole of such a run, at this machine's speed."""
    durations = []
    for _ in range(5):
        began = time.monotonic()
        finish(start(*arguments, cwd=cwd))
        durations.append(time.monotonic() - began)
    usual = sorted(durations)[2]
    return [usual * (step + random.random()) / count for step in range(count)]


def run_disturbed(arguments, delay, disturb, cwd=None):
    """Calls `disturb` with the run after this delay, even if it has ended."""
    run = start(*arguments, cwd=cwd)
    time.sleep(delay)
    disturb(run)
    return finish(run)
