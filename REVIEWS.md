# Reviews
The bugs in both reviews below have been fixed, and their questions settled. README.md and NOTES.md
say what holds today.

## 2027-01-06, at e0d0504
One minor bug, which fails a sound release. No wrong verdict was found while the folder, its name
and each FILE kept still.

### Bug: moving `current` just as a run starts ends it with "Permission denied"
**Input.** `current` leads to the sound folder `one`, and is moved on to the sound folder `two` about
2 ms after the program starts. The delay that hits depends on the machine, so this tries several.

    import os, subprocess, time
    os.mkdir("one"); os.mkdir("two")
    def point(to): os.symlink(to, "next"); os.rename("next", "current")
    for tenths_of_ms in range(100):
        point("one")
        run = subprocess.Popen(["linktrace", "current"])
        time.sleep(tenths_of_ms / 10_000)
        point("two")
        run.wait()

**The right answer** is `passed: 0 sound links` and exit 0, every time. README.md says "if `current`
is moved on to another release, the run finishes the one that it began", and NOTES.md's rule 9 says
"whatever becomes of that name". Both folders can be read.

**What it did.** With a delay of 1 to 3 ms, 117 of 120 runs printed no report and exited with 2:

    linktrace: can't list current: Permission denied

With no delay, or one of 5 ms or more, nearly every run gave a report. None passed a bad release.

### For the owner to decide
1. **A FILE named through `current` can come from the next release.** `A` has `l -> /a` and a file
   `places` that says `/b`, and `B` has the reverse, so each fails with its own places. Run
   `linktrace current --allow-from pipe --allow-from current/places`, and move `current` from `A` to
   `B` while it waits on the pipe. `A` passes on `B`'s places, with exit 0. It was only seen with the
   pipe holding the run up. Should that be refused, or given as a limit?
2. **A release that's deleted during the run can pass.** With its bad link and the folder itself
   removed while the run waited on a pipe, it printed `passed: 0 sound links, 0 allowed`. You've
   accepted that the folder must keep still. Should a folder that's gone altogether be an error?
3. **A FILE that's cut short can allow more.** `/opt/python` cut to `/opt`, with no final newline,
   lets `o -> /opt/other` pass with no warning. A last line needs no newline today.
4. **The last `--max-findings` hides a bad earlier one,** as NOTES.md says. The ticket can be read
   either way, and the exit code and the last line are still right.

These limits in README.md were tried and are as it says. You've accepted the first two.
- With their places allowed, a link to a missing `../shared/gone` passes, as do one that leads on
  from there to `/etc`, and `self -> ../release/self`, which loops.
- A link of exactly 40 hops passes, and can't be opened through `current`.
- 10,000 links with the longest contrived destination take 10 s and 1.4 GB, even with
  `--max-findings 0`.

Two errors exit with 101, which README.md doesn't list: `--help` to a full disk, and any run under
`ulimit -f 100`, which panics as it enters the folder. `ulimit -f 1000` is fine.

### What else was tried, with nothing found
- 1,500 new random folders against the kernel's `openat2`, each again with `--max-findings`.
- Chains, loops and ways out of 40 and 41 hops, and targets of 2,048, 2,049 and 4,095 bytes.
- About 40 odd names for FOLDER, FOLDER as `current/../two`, and a working folder that was deleted.
- FILE as a link, a folder, a pipe that stalls for 70 s, the program's own report, and text with a
  byte-order mark, zero bytes or UTF-16. Odd values of N, and options in each position.
- Output that's closed, full, over a size limit, or unread for 70 s.
- Under `strace`, no call names a path in an allowed place.
- 400,000 links with long names in one folder, 100,000 folders, 50,000 bad links 255 folders deep,
  and 1,000,000 places. Each took 5 s or less.

## 2027-01-06, at 5cea9b6
A second look at the same code, mostly at how the program is started and what can happen to it while
it runs. One bug, which is rare but passes a bad release.

### Bug: if the sandbox's process is killed, the report can be about another folder, and pass
**Input.** A release with a link that leaves is checked from one of its own subfolders. The process
that runs the C code, which is the program's grandchild, is killed during the run, as by an operator
or a machine that's short of memory. The pipe only makes the timing easy.

    mkdir -p release/scripts; ln -s ../secret release/key; cd release/scripts
    sleep 2 | linktrace .. --allow-from /dev/stdin &
    sleep 1; kill -9 $(pgrep -P $(pgrep -P $!)); wait $!

**The right answer** is `outside: key` and exit 1, as without the kill, or else an error that fails
the run. SPEC.md says that a link that leaves "must always be caught". NOTES.md's rule 5 forbids
exit 0 here, and rule 9 says that the report is about the folder that FOLDER led to.

**What it did.** It exited with 0, in both the development and the release build. The first line is
on standard error:

    The process for src/deployment was killed by signal 9. Any later call starts a new one.
    passed: 0 sound links, 0 allowed

- It needs no pipe or option. With plain `linktrace ..`, and a kill tried at a random moment in the
  first 6 ms, 7 of 3,000 runs passed. Another 7 said that `scripts` can't be read because there's no
  such file, though it's there.
- It also happens when the run starts in a folder under `/usr`, with FOLDER elsewhere. From two such
  folders the bad release passed. From a third, the report had that folder's own 367 links, though
  rule 6 says that nothing outside FOLDER is looked at.
- SIGUSR1, SIGUSR2, SIGALRM and SIGXCPU do the same. SIGHUP, SIGINT, SIGQUIT and SIGTERM don't.
- Started in FOLDER itself, the run gave the right report. Started in its parent, it exited with 2
  and "can't list release: Permission denied". A kill in the middle of a large folder mostly gave a
  panic and 101.

### For the owner to decide
1. **The sandbox is wider than README.md says.** It says that the C code can't open "a folder or
   file of yours outside FOLDER". It can read under `/usr`, as the bug shows, and applications are
   often kept there. Should README.md give that exception?
2. **`--allow-from /dev/stdin` is refused if standard input is a socket,** with a clear message and
   exit 2. Some programs start their children that way, and `-` is refused too. Is that enough?

### What else was tried, with nothing found
- 4,906 random spellings of FOLDER and up to three FILEs, through links and `..`, from odd working
  folders and in any order. Each read the folder and the files that the kernel opens.
- 4,000 random FILEs, against a model written from README.md: which are refused and at what line,
  and how many links are allowed and places unused.
- Places in /dev, /proc and /sys, or above the home folder. HOME unset, empty, relative or missing.
  Folders named like options, 5,000 FILEs, and 40,000 uses of `--allow`.
- FILE as a terminal, a here-string, `<(…)`, a deleted file and the same pipe twice. A FILE that
  keeps being replaced was never read as a mix, though one rewritten in place can be seen empty.
- Closed standard input and error, pipes that don't block, ignored signals, a stop for 12 s, and low
  limits on open files, stack and memory. Killing the program leaves nothing running.
- 64 runs at once gave the same report. 100,000 links took 5 s beside 16 busy processes on 4 cores.
  3,000 chains of 40 hops, 255 folders deep, took 1.3 s for a report of 228 MB.
- Unicode's control and direction marks in targets, a Python virtual environment, and two real
  folders with 4,428 links, all of which were counted.
