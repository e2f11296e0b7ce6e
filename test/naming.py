#!/usr/bin/env python3
"""Checks that a report depends only on the folder that FOLDER led to when the run began, and not on
how that was named, or on what became of the name afterward.
"""
import ctypes
import itertools
import os
import select
import subprocess

IN_ACCESS = 0x01
libc = ctypes.CDLL(None, use_errno=True)


def watch(folder):
    """Returns a file that becomes readable once the folder is listed."""
    watcher = libc.inotify_init()
    assert libc.inotify_add_watch(watcher, folder.encode(), IN_ACCESS) >= 0, ctypes.get_errno()
    return open(watcher, "rb")


def run_while(name, change):
    """Calls `change` once the program has begun to list the folder."""
    with watch(name) as started:
        run = subprocess.Popen([os.environ["PROGRAM"], name], stdout=subprocess.PIPE, text=True)
        assert select.select([started], [], [], 60)[0], "the folder was never listed"
        change()
        return run.communicate()[0], run.returncode


def make_release(folder, last):
    """The links before the last one keep the program busy."""
    os.makedirs(folder)
    for number in range(20_000):
        os.symlink(".", f"{folder}/m{number}")
    os.symlink(last, f"{folder}/z")


# Each release has a way out, but the old one's names with the new one's targets have none.
make_release("old", last="..")
make_release("new", last=".")
os.symlink("..", "new/added")
os.symlink("old", "current")
os.symlink("new", "next")
result = run_while("current", lambda: os.rename("next", "current"))
assert result == ("""\
outside: z
  1. z -> ..
  a ".." in the target of z steps out of the deployment folder
  it leads to ..

FAILED: 1 outside, 0 looping, 0 dangling, 0 unresolved, and 20,000 sound links
""", 1), result

# This release has a folder and links to read after the change, one with the longest allowed path.
release = "site/releases/1"
make_release(release, last="y")
longest = "y/" + ("d" * 250 + "/") * 8 + "e" * 38
os.makedirs(os.path.dirname(f"{release}/{longest}"))
os.symlink(".", f"{release}/{longest}")
os.symlink("../..", f"{release}/y/out")
expected = """\
outside: y/out
  1. y/out -> ../..
  a ".." in the target of y/out steps out of the deployment folder
  it leads to ..

FAILED: 1 outside, 0 looping, 0 dangling, 0 unresolved, and 20,002 sound links
""", 1

os.symlink("releases/1", "site/current")
os.symlink("site", "live")
steps = ["live", "site", "site/current", "site/releases", release]
names = [release, "site/current", "live/current/", "live/current/../1"]
names += [f"{os.getcwd()}/live/current", "./" * 2030 + release]


def take_away(step):
    os.rename(step, f"{step}.aside")


def replace_with_folder(step):
    take_away(step)
    os.mkdir(step)


def replace_with_link(step):
    take_away(step)
    os.symlink(os.path.abspath("new"), step)


def put_back(step):
    if os.path.islink(step):
        os.unlink(step)
    elif os.path.exists(step):
        os.rmdir(step)
    os.rename(f"{step}.aside", step)


wrong = []
cases = list(itertools.product(names, steps, [take_away, replace_with_folder, replace_with_link]))
for name, step, change in cases:
    if run_while(name, lambda: change(step)) != expected:
        wrong.append((name[-40:], step, change.__name__))
    put_back(step)
assert not wrong, f"{len(wrong)} of {len(cases)} reports are wrong: {wrong}"

# A FILE may keep the run waiting, as a pipe does, and the name may change meanwhile.
os.mkfifo("pipe")
for change in [take_away, replace_with_folder, replace_with_link]:
    command = [os.environ["PROGRAM"], "site/current", "--allow-from", "pipe"]
    run = subprocess.Popen(command, stdout=subprocess.PIPE, text=True)
    with open("pipe", "w") as pipe:
        change("site/current")
        pipe.write("# No places\n")
    report = run.communicate()[0]
    assert report == expected[0].replace(", and", ", 0 allowed, and"), (change.__name__, report)
    assert run.returncode == 1
    put_back("site/current")
