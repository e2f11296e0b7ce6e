#!/usr/bin/env python3
"""Checks that a report is about one folder, whatever becomes of its name during the run."""
import ctypes
import os
import select
import subprocess

IN_ACCESS = 0x01
libc = ctypes.CDLL(None, use_errno=True)


def watch(folder):
    """Returns a file that becomes readable once the folder is listed."""
    watcher = libc.inotify_init()
    assert libc.inotify_add_watch(watcher, folder.encode(), IN_ACCESS) >= 0, ctypes.get_errno()
    return open(watcher, "rb")


def run_while(name, change):
    """Calls `change` once the program has begun to list the folder."""
    with watch(name) as started:
        run = subprocess.Popen([os.environ["PROGRAM"], name], stdout=subprocess.PIPE, text=True)
        assert select.select([started], [], [], 60)[0], "the folder was never listed"
        change()
        return run.communicate()[0], run.returncode


def make_release(folder, last):
    """The links before the last one keep the program busy."""
    os.makedirs(folder)
    for number in range(20_000):
        os.symlink(".", f"{folder}/m{number}")
    os.symlink(last, f"{folder}/z")


# Each release has a way out, but the old one's names with the new one's targets have none.
make_release("old", last="..")
make_release("new", last=".")
os.symlink("..", "new/added")
os.symlink("old", "current")
os.symlink("new", "next")
result = run_while("current", lambda: os.rename("next", "current"))
assert result == ("""\
outside: z
  1. z -> ..
  a ".." in the target of z steps out of the deployment folder

FAILED: 1 outside, 0 looping, 0 dangling, 0 unresolved, and 20,000 sound links
""", 1), result
