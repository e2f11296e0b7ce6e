# Release Link Tracer

`linktrace FOLDER` follows every symbolic link in a deployment folder, one hop at a time, and shows
the ones that loop, dangle or lead outside. It fails if there are any, so a release script can stop.
Places outside that a release is meant to use can be allowed.

It's for Linux, and building it needs a C compiler. Keep `out/linktrace.foreign` beside the program.

    stet release -o out/linktrace

Here a link seems to stay in `config`, but gets out through a linked directory:

    $ mkdir -p tmp/release/config
    $ ln -s .. tmp/release/config/top
    $ ln -s top/../secret tmp/release/config/key
    $ out/linktrace tmp/release
    outside: config/key
      1. config/key -> top/../secret
      2. config/top -> ..
      a ".." in the target of config/key steps out of the deployment folder
      it leads to ../secret

    FAILED: 1 outside, 0 looping, 0 dangling, 0 unresolved, and 1 sound link

| Verdict | Meaning |
|-|-|
| outside | A `..` steps above the folder, or a target is absolute. Tracing stops there, so it's outside even if it would come back, unless it's allowed. |
| looping | Resolving a link needs that same link's answer. Merely using a link twice is fine. |
| dangling | A name doesn't exist, or a file is used as a folder. |
| unresolved | It takes over 40 hops (Linux's own limit), a target or the path of a link or folder below FOLDER is over 2,048 bytes, a folder is over 256 deep, or something can't be read. |

It exits with 0 if every link is sound or allowed, and 1 if anything gets one of those verdicts. It
*refuses*, by exiting with 2 and saying why, if the folder can't be listed, the command line or a
place is wrong, a FILE can't be read, or it meets one of the limits below. It exits with 2 as well
if the report can't be written, but on a pipe whose reader has gone it ends by SIGPIPE (141 in a
shell). A run that breaks down, as when the sandbox's process is killed, can exit with 101.

## Allowing places outside
A link's *destination* is what's left to follow when tracing stops: the absolute target, or the
target from the `..` that steps out, and then the rest of each target that was waiting on it. `.`
and empty names are dropped, and nothing is canceled. A relative destination starts from FOLDER.

    $ out/linktrace tmp/release --allow ../secret --allow /opt/python
    allowed: config/key leads to ../secret
    unused: /opt/python

    passed: 1 sound link, 1 allowed

- `--allow PLACE` gives one place. `--allow-from FILE` gives one on each line, exactly as written,
  less a final carriage return, and skips empty lines and those that begin with `#`. Both may be
  repeated and mixed.
- A FILE's last line needs no newline, so one that's cut short can allow more, as `/opt` does in
  place of `/opt/python`. A socket as FILE may be refused, even as /dev/stdin.
- Once its `.` and empty names are dropped, a place begins with `/` or a run of `..`, and goes on
  with one or more names, none of them `..`. So `/`, `../..`, `shared` and `../a/../b` are refused.
- A link that would be outside is allowed if its own destination is a place, or a place followed by
  more names, none of them `..`. Whole names are compared, byte for byte, so `../shared` doesn't
  cover `../shared-old`, or the same folder by its absolute path.
- A place that covers no link is listed as unused, which doesn't fail the run.

**Whether a destination exists isn't checked.** Nothing in a place is looked at, so a link that's
kept there may dangle, loop or lead on to anywhere. The same goes for a place that leads back into
FOLDER, since tracing doesn't resume there.

## Keeping a long report short
`--max-findings N` shows the first N findings, whatever their verdicts, and every later one that's
outside or unresolved. Each is shown whole. If any are left out, a line just above the last says how
many.

    $ ln -s gone tmp/release/app
    $ out/linktrace tmp/release --max-findings 0
    outside: config/key
      1. config/key -> top/../secret
      2. config/top -> ..
      a ".." in the target of config/key steps out of the deployment folder
      it leads to ../secret

    not shown: 1 finding
    FAILED: 1 outside, 0 looping, 1 dangling, 0 unresolved, and 1 sound link

- N is a whole number from 0 to 1,000,000, and anything else exits with 2. If the option is given
  twice, only the last one is read, so a bad N in the first isn't refused. Without it, every finding
  is shown.
- The whole folder is still checked, so the exit code and the last line don't change.
- The `allowed:` and `unused:` lines aren't findings. They all stay, and don't count toward N.

## Limits
None of the 40 hops are kept in reserve, and Linux also counts the links on the way to the folder.
So a link of exactly 40 hops passes, but can't be opened as `current/link` if `current` is a link.

What's in the folder mustn't change during the run, or a bad link may be missed with no warning. If
the folder itself is gone by the time that it's been looked through, the run refuses. Its name may
change: if `current` is moved on to another release, the run finishes the one that it began.

A FILE that's written as FOLDER followed by more names, such as `current/places` for `current`,
comes from the release that's being checked. `.` and empty names make no difference. If FOLDER has
moved by the time that the FILE is opened, the run refuses. **A FILE that's spelled any other way is
read from wherever it leads by then,** which may be another release. That includes an absolute path
when FOLDER is relative, a link to `current/places`, and any part of a FILE's path that's outside
the release, after a `..` or a link has taken it out.

The sandbox sets some limits too:

- It's given its folder as the program starts. If FOLDER moves in those first few milliseconds, the
  run reports on one of the two releases, or refuses and says that FOLDER changed as the run began.
  Run it again. A link that moves twice within an instant may get a refusal from Stet's runtime
  instead, which speaks of "limits".
- It refuses a FOLDER that contains your home folder, or is in /dev, /proc or /sys, and the run
  exits with 2. The home folder itself is checked as usual.
- The same goes for a FOLDER with a line break in its name. Name it through a link instead.
- Root has no special rights there. So a run as root can't read another user's folder of mode 700,
  and reports it as unresolved, or exits with 2 if it's FOLDER or above it. Run it as that user.
- It has to be able to find a FILE that's named through FOLDER. So one that leads into such a
  folder, or to /dev/stdin, is refused. Name it directly instead.

## How it works
Sandboxed C (`src/deployment.c`) enters FOLDER, and from there lists folders and calls `readlink`.
`src/survey.stet` gathers its answers into a tree, and `src/tracing.stet` resolves each link in that
tree. `src/places.stet` finds the places that cover a destination. 100,000 ordinary links take under
a second, even with 10,000 places. Destinations are kept in memory until they're printed, and a
contrived one of 40 longest targets takes 80 KB.

## What's proved
The proofs take the C code's word for what's on the disk, and call what it found the *tree*. An
entry there is *unknown* if it couldn't be read or is past a limit.

The proofs say which lines the report has. What each line says is only tested, even the last line's
"passed" or "FAILED". They don't show that a run ends or never panics, but a panic fails the run.

**The survey,** against `src/evidence.stet`:
- Each folder in the tree has every name that was listed for it and no other, as the type that was
  listed, or else marked as unknown. Each link has the target that `readlink` gave for its path.
- A target is only used if `readlink` left room in its buffer.
- An entry is only unknown if it's past a limit, or the C code failed to read it.
- It only asks about FOLDER, and about folders and links that were listed below it, within the
  limits. So it never goes through a link, unless one takes a folder's place during the run.
  Nothing else in the program reads the disk, except to find and read a FILE, and to ask whether
  FOLDER has been deleted.

**The tracer,** against the rules of path resolution in `src/meaning.stet`, which has no hop limit
and shares no code with it:
- Each verdict of outside or dangling is right, and so is each destination. A link that resolves in
  40 hops always passes.
- A path that resolves is never called a loop, however many hops it takes or links it repeats.
- It only gives up on a link that can't be resolved in 40 hops, or meets something unknown. So a
  loop never passes, but it's only tested that it's called looping and not unresolved.
- A finding's hops are the links that its path really goes through, in order, repeats included. The
  chain is complete, except that it stops at 40 hops, or where a loop comes back.

**The places:**
- Each place is an argument of `--allow` or a line of a FILE that isn't a comment, with only its `.`
  and empty names and a line's final carriage return dropped. Reading them opens only the FILEs.
- A FILE that's found to be named through FOLDER is only read if it has the device and inode that
  the C code gave for the rest of its path. Telling which are named that way is only tested.
- A link is allowed exactly when it leaves within 40 hops, for a destination that has all of a
  place's names and then no `..`. Wherever the release is, such a destination really ends at or
  below that place, provided that it meets no other link after leaving the folder.
- The unused places are exactly those that cover no allowed link.

**The run:**
- It enters the folder once, before it reads a FILE or anything in the folder. The proof doesn't
  cover the sandbox, which looks the name up as the program starts.
- There's only a report if the C code said, after the survey, that the folder hadn't been deleted.
- Apart from `--help`, it exits with 0 only if every link in that tree is allowed, or resolves in 40
  hops without ever leaving it, and nothing in the tree is unknown.
- Such a folder passes, unless it can't be entered or listed, it's been deleted, the command line or
  a FILE is refused, or the report can't be written.
- Every link that leaves is in the report, allowed or not, and so is everything unresolved, whatever
  the options are.
- The report has each allowed link once, and each unused place. Without `--max-findings` it has each
  finding once too. A finding has a line for each of its hops, in order.
- With `--max-findings N` it has just the first N findings and the later ones that are outside or
  unresolved, and a `not shown` line exactly when that leaves some out. N changes nothing else in
  the report, or whether the folder passes.

## What's only tested
- That the C code's answers match the disk. `test/entries.py` tries hidden and odd names, special
  files and a folder of 70,000 links. `test/faults.sh` builds the program on a failing disk, and
  breaks a listing at each of its calls in turn. `test/moving_midway.py` moves and replaces the folder's
  name during a run.
- What a run does when it's disturbed. `test/killing.py` kills the sandbox's process, and
  `test/moving_at_start.py` and `test/own_places.py` move FOLDER, at random moments from start to finish.
  `test/deleting.py` deletes it.
- That those rules of resolution are Linux's. `test/kernel.py` compares the verdicts with the
  kernel's, on 500 random folders. It runs each again with places, and checks where each allowed
  link really ends.
- Which texts count as places, that both options are passed on with no place lost, and the line
  number of a bad one. `test/allow.sh` tries files, pipes and names that aren't UTF-8.
- What each line of the report says: its words, the names in it and their escaping, the entry that
  a reason blames, and the counts. Also the order of the lines, and that no unused place is
  repeated. `test/kernel.py` compares whole reports with a plain walk of the disk, since the kernel
  doesn't say which links it followed.
- Which texts count as an N, and that the last one is used (`test/max_findings.sh`). That the
  findings shown and the number not shown add up to the last line's counts, which `test/kernel.py`
  checks on its random folders.
- That an error exits with 2, and which folders the sandbox refuses. The part about root is only
  tested when the tests run as root.

## What's checked at run time
- The sandbox stops the C code from changing anything, and from opening a folder or file outside
  FOLDER, apart from the system's. **It can also read all of /usr (with /usr/local), /bin, /lib,
  /lib64 and /nix/store,** its own code in `linktrace.foreign`, and a few files such as
  /etc/localtime and /dev/urandom. It doesn't limit `readlink` or `stat`.
- If the sandbox's process dies after entering FOLDER, the next question for it ends the run, with
  101 and no report.
- Each name that the C code lists is checked not to be empty, `.` or `..`, or to have a slash or a
  zero byte. One that does stops the run with a panic.
