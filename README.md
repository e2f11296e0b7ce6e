# Release Link Tracer

Run `linktrace FOLDER` on a deployment folder just before you ship it, to learn whether its symbolic
links are sound. It follows every link, one hop at a time, and shows the ones that loop, dangle or
lead outside the folder. It fails if there are any, so a release script can stop. If a release is
meant to use some places outside, you can allow those.

## Checking a release
The program is for Linux, and building it needs Stet and a C compiler. Run this from the top of the
project. If you move the program, keep `out/linktrace.foreign` beside it.

    stet release -o out/linktrace

Here a link seems to stay in `config`, but gets out through a linked directory:

    $ mkdir -p tmp/release/config
    $ ln -s .. tmp/release/config/top
    $ ln -s top/../secret tmp/release/config/key
    $ out/linktrace tmp/release
    outside: config/key
      1. config/key -> top/../secret
      2. config/top -> ..
      a ".." in the target of config/key steps out of the deployment folder
      it leads to ../secret

    FAILED: 1 outside, 0 looping, 0 dangling, 0 unresolved, and 1 sound link

That report has one *finding*. A finding names a link, lists each link that was followed from there
(a *hop*), and says what went wrong. It begins with one of four verdicts.

| Verdict | Meaning |
|-|-|
| outside | A `..` steps above the folder, or a target is absolute. Tracing stops there, so it's outside even if it would come back, unless it's allowed. |
| looping | Resolving a link needs that same link's answer. Merely using a link twice is fine. |
| dangling | A name doesn't exist, or a file is used as a folder. |
| unresolved | It takes over 40 hops (Linux's own limit), a target or the path of a link or folder below FOLDER is over 2,048 bytes, a folder is over 256 deep, or something can't be read. |

A run exits with 0 if every link is sound or allowed, and with 1 if there are any findings. It
*refuses*, by exiting with 2 and saying why, if the folder can't be listed, the command line or a
place is wrong, a FILE can't be read, or it meets one of the limits below. It exits with 2 as well
if the report can't be written, but on a pipe whose reader has gone it ends by SIGPIPE (141 in a
shell). A run that breaks down, as when the sandbox's process is killed, can exit with 101.

## Allowing places outside
A link's *destination* is what's left to follow when tracing stops: the absolute target, or the
target from the `..` that steps out, and then the rest of each target that was waiting on it. `.`
and empty names are dropped, and nothing is canceled. A relative destination starts from FOLDER.

    $ out/linktrace tmp/release --allow ../secret --allow /opt/python
    allowed: config/key leads to ../secret
    unused: /opt/python

    passed: 1 sound link, 1 allowed

- `--allow PLACE` gives one place. `--allow-from FILE` gives one on each line, exactly as written,
  less a final carriage return, and skips empty lines and those that begin with `#`. Both may be
  repeated and mixed.
- A FILE's last line needs no newline, so one that's cut short can allow more, as `/opt` does in
  place of `/opt/python`. A socket as FILE may be refused, even as /dev/stdin.
- Once its `.` and empty names are dropped, a place begins with `/` or a run of `..`, and goes on
  with one or more names, none of them `..`. So `/`, `../..`, `shared` and `../a/../b` are refused.
- A link that would be outside is allowed if its own destination is a place, or a place followed by
  more names, none of them `..`. Whole names are compared, byte for byte, so `../shared` doesn't
  cover `../shared-old`, or the same folder by its absolute path.
- A place that covers no link is listed as unused, which doesn't fail the run. If two places cover a
  link, both are used. A destination that names a place and then has a `..` doesn't use it.

**Whether a destination exists isn't checked.** Nothing in a place is looked at, so a link that's
kept there may dangle, loop or lead on to anywhere. The same goes for a place that leads back into
FOLDER, since tracing doesn't resume there.

## Keeping a long report short
`--max-findings N` shows the first N findings, whatever their verdicts, and every later one that's
outside or unresolved. Each is shown whole. If any are left out, a line just above the last says how
many.

    $ ln -s gone tmp/release/app
    $ out/linktrace tmp/release --max-findings 0
    outside: config/key
      1. config/key -> top/../secret
      2. config/top -> ..
      a ".." in the target of config/key steps out of the deployment folder
      it leads to ../secret

    not shown: 1 finding
    FAILED: 1 outside, 0 looping, 1 dangling, 0 unresolved, and 1 sound link

- N is a whole number from 0 to 1,000,000, and anything else exits with 2. If the option is given
  twice, only the last one is read, so a bad N in the first isn't refused. Without it, every finding
  is shown.
- The whole folder is still checked, so the exit code and the last line don't change.
- The `allowed:` and `unused:` lines aren't findings. They all stay, and don't count toward N.

## Limits
None of the 40 hops are kept in reserve, and Linux also counts the links on the way to the folder.
So a link of exactly 40 hops passes, but can't be opened as `current/link` if `current` is a link.

What's in the folder mustn't change during the run, or a bad link may be missed with no warning. If
the folder itself is gone by the time that it's been looked through, the run refuses. Its name may
change: if `current` is moved on to another release, the run finishes the one that it began.

A FILE that's written as FOLDER followed by more names, such as `current/places` for `current`,
comes from the release that's being checked. `.` and empty names make no difference. If FOLDER has
moved by the time that the FILE is opened, the run refuses. **A FILE that's spelled any other way is
read from wherever it leads by then,** which may be another release. That includes an absolute path
when FOLDER is relative, a link to `current/places`, and any part of a FILE's path that's outside
the release, after a `..` or a link has taken it out.

100,000 ordinary links take under a second, even with 10,000 places. Destinations are kept in memory
until they're printed, and a contrived one of 40 longest targets takes 80 KB.

The folder is read by C code in a sandbox, which has some limits too:

- It stops the C code from changing anything, and from opening a folder or file outside FOLDER,
  apart from the system's. **The C code can also read all of /usr (with /usr/local), /bin, /lib,
  /lib64 and /nix/store,** its own code in `linktrace.foreign`, and a few files such as
  /etc/localtime and /dev/urandom. The sandbox doesn't limit `readlink` or `stat`.
- It's given its folder as the program starts. If FOLDER moves in those first few milliseconds, the
  run reports on one of the two releases, or refuses and says that FOLDER changed as the run began.
  Run it again. A link that moves twice within an instant may get a refusal from Stet's runtime
  instead, which speaks of "limits".
- It refuses a FOLDER that contains your home folder, or is in /dev, /proc or /sys, and the run
  exits with 2. The home folder itself is checked as usual.
- The same goes for a FOLDER with a line break in its name. Name it through a link instead.
- Root has no special rights there. So a run as root can't read another user's folder of mode 700,
  and reports it as unresolved, or exits with 2 if it's FOLDER or above it. Run it as that user.
- It has to be able to find a FILE that's named through FOLDER. So one that leads into such a
  folder, or to /dev/stdin, is refused. Name it directly instead.
- If its process dies after entering FOLDER, the run ends when it next needs the C code, with 101
  and no report.

## What you can rely on
Each rule here is proved, for every folder and any options. The proofs take the C code's word for
what's on the disk. They say which lines the report has, but **what each line says is only tested,**
even the last line's "passed" or "FAILED", so have your script go by the exit code. They don't show
that a run ends or never breaks down, but a run that breaks down fails.

- **A bad release never passes.** Apart from `--help`, a run exits with 0 only if nothing is
  unresolved, and every link is allowed or resolves in 40 hops without ever leaving the folder.
  Nothing that was listed is skipped, and a target that may have been cut short is never trusted.
- **A good release passes,** unless it can't be entered or listed, it's been deleted, the command
  line or a FILE is refused, or the report can't be written. Nothing is called unresolved unless it
  meets a limit or something that can't be read.
- **No way out is hidden.** Every link that leaves is named in the report, allowed or not, and so is
  everything unresolved. `--max-findings N` leaves out just the looping and dangling links after the
  first N findings, and adds a `not shown` line exactly when it does. It changes nothing else.
  Without it, the report has each finding once. It always has each allowed link once.
- **The findings are right.** A link that's called outside or dangling really is, and its
  destination is right. A path that resolves is never called a loop, however many links it repeats.
  The hops are the links that a path really goes through, in order. None is left out, though they
  stop at 40, or where a loop comes back.
- **Only your places are allowed.** No place is made up or widened. A link is allowed exactly when
  it leaves within 40 hops for a place, or goes on from one with no `..`. It then really ends at or
  below that place, provided that it meets no other link after leaving the folder. The places that
  are listed as unused are exactly those that cover no allowed link.
- **The report is about one release.** A run enters the folder once, before it reads anything, and
  only reports if the folder hasn't been deleted once it's all been read. A FILE that's found to be
  named through FOLDER is only read if it's the very file that its path leads to from that release.
  The proof doesn't cover the sandbox, which looks FOLDER up as the program starts.
- **It stays in the folder.** It looks outside only to find and read a FILE. It never goes through a
  link to read the folder's contents, unless one takes a folder's place during the run.

## What's only tested
These are covered by the tests in `src/` and the scripts in `test/`, and not by proofs.

- The C code sees what's really on the disk, including hidden and odd names, special files and very
  large folders (`entries.py`), and a failing disk never gives a partial answer (`faults.sh`).
- Links are resolved as Linux resolves them, and a loop, which is proved never to pass, is called
  looping and not unresolved. `kernel.py` compares 500 random folders with the kernel's verdicts.
- Each line of the report has the right words, names, quoting and counts, and each reason blames the
  right entry. The lines are in order, no unused place is repeated, and the findings shown and not
  shown add up to the last line. `kernel.py` compares whole reports with a plain walk of the disk.
- The options are read as described above: which texts count as a place or an N, that no place is
  lost, which line of a FILE is blamed, and that the last N is used (`allow.sh`, `max_findings.sh`).
  The same goes for telling which FILEs are named through FOLDER (`own_places.py`).
- A run gives a true report or none if FOLDER is moved (`moving_at_start.py`, `moving_midway.py`) or
  deleted (`deleting.py`), or if the sandbox's process is killed (`killing.py`).
- A refusal exits with 2 and says why (`refusals.sh`), and the sandbox refuses the folders that are
  listed under Limits (`sandbox.sh`). The part about root is only tested when the tests run as root.

Two things are checked on every run instead. The sandbox holds the C code to its limits. And if the
C code lists a name that's empty, `.` or `..`, or has a slash or a zero byte, the run breaks down.

## Finding your way in the code
`check_release` in `src/main.stet` has the steps of a run, which use these modules in `src/`:

1. `deployment` is the sandboxed C, which enters FOLDER, lists folders and calls `readlink`.
2. `given` reads the places, and `own_file` makes sure that a FILE is the release's own.
3. `survey` gathers the C code's answers into a `tree`.
4. `audit` resolves each link with `tracing`, and looks its `destination` up in `places`.
5. `report` prints the findings that `selection` chooses, using `wording` and `quoting`.

If a step fails, `refusal` says why. The proofs judge the survey by `evidence`, and tracing by the
rules of path resolution in `meaning`, so keep those two apart from the code that they check.
`stet prove` checks the proofs, and `stet test --scripts` runs all of the tests.
