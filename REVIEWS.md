# Reviews

## 2027-01-06, at e0d0504
One minor bug, which fails a sound release. No wrong verdict was found while the folder, its name
and each FILE kept still.

### Bug: moving `current` just as a run starts ends it with "Permission denied"
**Input.** `current` leads to the sound folder `one`, and is moved on to the sound folder `two` about
2 ms after the program starts. The delay that hits depends on the machine, so this tries several.

    import os, subprocess, time
    os.mkdir("one"); os.mkdir("two")
    def point(to): os.symlink(to, "next"); os.rename("next", "current")
    for tenths_of_ms in range(100):
        point("one")
        run = subprocess.Popen(["linktrace", "current"])
        time.sleep(tenths_of_ms / 10_000)
        point("two")
        run.wait()

**The right answer** is `passed: 0 sound links` and exit 0, every time. README.md says "if `current`
is moved on to another release, the run finishes the one that it began", and NOTES.md's rule 9 says
"whatever becomes of that name". Both folders can be read.

**What it did.** With a delay of 1 to 3 ms, 117 of 120 runs printed no report and exited with 2:

    linktrace: can't list current: Permission denied

With no delay, or one of 5 ms or more, nearly every run gave a report. None passed a bad release.

### For the owner to decide
1. **A FILE named through `current` can come from the next release.** `A` has `l -> /a` and a file
   `places` that says `/b`, and `B` has the reverse, so each fails with its own places. Run
   `linktrace current --allow-from pipe --allow-from current/places`, and move `current` from `A` to
   `B` while it waits on the pipe. `A` passes on `B`'s places, with exit 0. It was only seen with the
   pipe holding the run up. Should that be refused, or given as a limit?
2. **A release that's deleted during the run can pass.** With its bad link and the folder itself
   removed while the run waited on a pipe, it printed `passed: 0 sound links, 0 allowed`. You've
   accepted that the folder must keep still. Should a folder that's gone altogether be an error?
3. **A FILE that's cut short can allow more.** `/opt/python` cut to `/opt`, with no final newline,
   lets `o -> /opt/other` pass with no warning. A last line needs no newline today.
4. **The last `--max-findings` hides a bad earlier one,** as NOTES.md says. The ticket can be read
   either way, and the exit code and the last line are still right.

These limits in README.md were tried and are as it says. You've accepted the first two.
- With their places allowed, a link to a missing `../shared/gone` passes, as do one that leads on
  from there to `/etc`, and `self -> ../release/self`, which loops.
- A link of exactly 40 hops passes, and can't be opened through `current`.
- 10,000 links with the longest contrived destination take 10 s and 1.4 GB, even with
  `--max-findings 0`.

Two errors exit with 101, which README.md doesn't list: `--help` to a full disk, and any run under
`ulimit -f 100`, which panics as it enters the folder. `ulimit -f 1000` is fine.

### What else was tried, with nothing found
- 1,500 new random folders against the kernel's `openat2`, each again with `--max-findings`.
- Chains, loops and ways out of 40 and 41 hops, and targets of 2,048, 2,049 and 4,095 bytes.
- About 40 odd names for FOLDER, FOLDER as `current/../two`, and a working folder that was deleted.
- FILE as a link, a folder, a pipe that stalls for 70 s, the program's own report, and text with a
  byte-order mark, zero bytes or UTF-16. Odd values of N, and options in each position.
- Output that's closed, full, over a size limit, or unread for 70 s.
- Under `strace`, no call names a path in an allowed place.
- 400,000 links with long names in one folder, 100,000 folders, 50,000 bad links 255 folders deep,
  and 1,000,000 places. Each took 5 s or less.
