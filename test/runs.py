"""Helpers for the scripts that disturb a run while it's under way.

Each run_ function disturbs it at a different point, and returns the outcome as `finish` does.
"""
import ctypes
import os
import random
import select
import subprocess
import time

AT_FDCWD = -100
IN_ACCESS = 0x01
RENAME_EXCHANGE = 2
libc = ctypes.CDLL(None, use_errno=True)


def exchange(first, second):
    """Swaps two names in one step, so that neither is ever missing."""
    result = libc.renameat2(AT_FDCWD, first.encode(), AT_FDCWD, second.encode(), RENAME_EXCHANGE)
    assert result == 0, ctypes.get_errno()


def move_once(first, second):
    """Returns a disturbance that swaps two names."""
    return lambda run: exchange(first, second)


def keep_moving(first, second):
    """Returns a disturbance that swaps two names back and forth until the run ends."""
    def disturb(run):
        while run.poll() is None:
            exchange(first, second)
    return disturb


def start(*arguments, cwd=None):
    command, pipe = [os.environ["PROGRAM"], *arguments], subprocess.PIPE
    return subprocess.Popen(command, cwd=cwd, stdout=pipe, stderr=pipe, text=True)


def finish(run):
    """Returns the exit code, the report and the messages."""
    report, messages = run.communicate(timeout=60)
    return run.returncode, report, messages


def run_held(arguments, disturb, cwd=None, contents=""):
    """Calls `disturb` with the run while that waits for its first FILE, a pipe of `contents`."""
    pipe = os.path.abspath("held")
    os.mkfifo(pipe)
    run = start("--allow-from", pipe, *arguments, cwd=cwd)
    with open(pipe, "w") as writer:
        disturb(run)
        writer.write(contents)
    outcome = finish(run)
    os.unlink(pipe)
    return outcome


def watch(folder):
    """Returns a file that becomes readable once the folder is listed."""
    watcher = libc.inotify_init()
    assert libc.inotify_add_watch(watcher, folder.encode(), IN_ACCESS) >= 0, ctypes.get_errno()
    return open(watcher, "rb")


def run_watched(folder, disturb):
    """Calls `disturb` with the run once that has begun to list the folder."""
    with watch(folder) as listed:
        run = start(folder)
        assert select.select([listed], [], [], 60)[0], "the folder was never listed"
        disturb(run)
        return finish(run)


def moments(count, arguments, cwd=None):
    """Draws delays that are spread over the whole of such a run, at this machine's speed."""
    durations = []
    for _ in range(5):
        began = time.monotonic()
        finish(start(*arguments, cwd=cwd))
        durations.append(time.monotonic() - began)
    usual = sorted(durations)[2]
    return [usual * (step + random.random()) / count for step in range(count)]


def run_disturbed(arguments, delay, disturb, cwd=None):
    """Calls `disturb` with the run after this delay, even if it has ended."""
    run = start(*arguments, cwd=cwd)
    time.sleep(delay)
    disturb(run)
    return finish(run)
