"""Helpers for the scripts that disturb a run while it's under way."""
import os
import subprocess


def start(*arguments, cwd=None):
    command, pipe = [os.environ["PROGRAM"], *arguments], subprocess.PIPE
    return subprocess.Popen(command, cwd=cwd, stdout=pipe, stderr=pipe, text=True)


def finish(run):
    """Returns the exit code, the report and the messages."""
    report, messages = run.communicate(timeout=60)
    return run.returncode, report, messages


def run_held(arguments, disturb, cwd=None):
    """Calls `disturb` with the run while that waits for its first FILE, which is an empty pipe."""
    pipe = os.path.abspath("held")
    os.mkfifo(pipe)
    run = start("--allow-from", pipe, *arguments, cwd=cwd)
    with open(pipe, "w"):
        disturb(run)
    outcome = finish(run)
    os.unlink(pipe)
    return outcome
