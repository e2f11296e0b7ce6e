#!/usr/bin/env python3
"""Checks that nothing on the disk is overlooked, whatever its name or kind.

An overlooked link is silent, so these cases count: each way out has to be reported, and each link
to a file has to be found sound.
"""
import os
import socket
import subprocess

BYTES = [bytes([byte]) for byte in range(1, 256) if byte != ord("/")]

# Names that tools often skip, or that look like "." and "..".
SKIPPABLE = b"... ..a .a. .git .hg .svn .cache .snapshot node_modules __pycache__ lost+found CVS tmp"

# Each byte is tried alone, first and last. 255 bytes is the longest that Linux allows.
NAMES = {*BYTES, *(byte + b"x" for byte in BYTES), *(b"x" + byte for byte in BYTES)} - {b"."}
NAMES |= {*SKIPPABLE.split(), "café".encode(), b"n" * 255}


def check(folder, outside, sound):
    run = subprocess.run([os.environ["PROGRAM"], folder], capture_output=True, text=True)
    expected = f"FAILED: {outside:,} outside, 0 looping, 0 dangling, 0 unresolved, and {sound:,} "
    assert run.stdout.endswith(f"\n{expected}sound links\n"), (folder, run.stdout[-200:], run.stderr)
    assert run.returncode == 1, (folder, run.returncode)


for folder in ["release/links", "release/folders", "release/files", "release/to_files"]:
    os.makedirs(folder)
for number, name in enumerate(NAMES):
    os.symlink("../..", b"release/links/" + name)
    os.mkdir(b"release/folders/" + name)
    os.symlink("../../..", b"release/folders/" + name + b"/out")
    open(b"release/files/" + name, "w").close()
    os.symlink(b"../files/" + name, f"release/to_files/{number}")
check("release", outside=2 * len(NAMES), sound=len(NAMES))

# The kernel hands over a folder this large in many pieces.
os.mkdir("crowded")
for number in range(70_000):
    os.symlink(".." if number % 7 == 0 else ".", f"crowded/{number}")
check("crowded", outside=10_000, sound=60_000)

# A pipe, a socket and a file that can't be read all exist. Two names for one link are two links,
# and they can lead to different places.
os.makedirs("kinds/below")
os.mkfifo("kinds/pipe")
socket.socket(socket.AF_UNIX).bind("kinds/socket")
os.close(os.open("kinds/private", os.O_CREAT, 0o000))
for name in ["pipe", "socket", "private"]:
    os.symlink(name, f"kinds/to_{name}")
os.symlink("..", "kinds/below/up")
os.link("kinds/below/up", "kinds/up", follow_symlinks=False)
check("kinds", outside=1, sound=4)
