#!/usr/bin/env python3
"""Compares each link's verdict with what Linux says, on random folders.

openat2 with RESOLVE_BENEATH refuses an absolute target and any step out of the starting folder,
so the kernel is an independent judge of every verdict. It doesn't say which links it followed, so
the rest of the report is compared with a plain walk of the same disk. Each folder is then checked
again with some places allowed, and both runs are repeated with --max-findings.
"""
import collections
import ctypes
import errno
import os
import random
import re
import subprocess
import sys

SYS_OPENAT2 = 437
RESOLVE_BENEATH = 0x08
NAMES = ["a", "b", ".c", "..."]  # With so few, targets often exist and often meet.
chain_lengths = collections.Counter()
place_lines = collections.Counter()
limited_runs = collections.Counter()
libc = ctypes.CDLL(None, use_errno=True)

# ELOOP can also mean more than 40 hops, but no link in these folders takes that many.
VERDICTS = {
    errno.EXDEV: "outside",
    errno.ELOOP: "looping",
    errno.ENOENT: "dangling",
    errno.ENOTDIR: "dangling",
}


def open_beneath(root, path):
    """Returns 0 or an errno."""
    how = (ctypes.c_uint64 * 3)(os.O_PATH, 0, RESOLVE_BENEATH)
    size = ctypes.c_size_t(ctypes.sizeof(how))
    opened = libc.syscall(ctypes.c_long(SYS_OPENAT2), ctypes.c_long(root), path.encode(), how, size)
    if opened < 0:
        return ctypes.get_errno()
    os.close(opened)
    return 0


def kernel_verdict(root, path):
    # A rename anywhere on the machine can make the kernel ask for another try.
    while (error := open_beneath(root, path)) == errno.EAGAIN:
        pass
    return VERDICTS[error] if error else "sound"


class Stop(Exception):
    """Says why a link isn't sound. Only one that's outside has a destination."""

    def __init__(self, verdict, reason, destination=None):
        super().__init__(verdict, reason, destination)


Finding = collections.namedtuple("Finding", "link hops verdict reason destination")

# What a folder has before any place is allowed, with its findings in the report's order.
Walk = collections.namedtuple("Walk", "folder findings sound_links")


def spelled(names):
    return "/".join(name for name in names if name not in ("", "."))


def follow(folder, link, hops, waiting, rest):
    """Returns the names that lead to where a link ends, and adds a line to hops for each link.

    `rest` has the names that the waiting links have yet to follow.
    """
    if link in waiting:
        raise Stop("looping", f"this comes back to {link}, which isn't resolved yet")
    target = os.readlink(f"{folder}/{link}")
    hops.append(f"  {len(hops) + 1}. {link} -> {target}\n")
    names = target.split("/")
    if target.startswith("/"):
        reason = "an absolute target names a place on the machine, not in what is shipped"
        raise Stop("outside", reason, "/" + spelled(names + rest))

    here = link.split("/")[:-1]
    for at, name in enumerate(names):
        if not os.path.isdir("/".join([folder, *here])):
            raise Stop("dangling", f"{'/'.join(here)} isn't a folder")
        if name == "..":
            if not here:
                reason = f'a ".." in the target of {link} steps out of the deployment folder'
                raise Stop("outside", reason, spelled(names[at:] + rest))
            here.pop()
        elif name not in ("", "."):
            here.append(name)
            path = "/".join(here)
            if os.path.islink(f"{folder}/{path}"):
                here = follow(folder, path, hops, [*waiting, link], names[at + 1:] + rest)
            elif not os.path.exists(f"{folder}/{path}"):
                raise Stop("dangling", f"{path} doesn't exist")
    return here


def plain_walk(folder, links):
    findings = []
    for link in sorted(links, key=lambda link: link.split("/")):
        hops = []
        try:
            follow(folder, link, hops, [], [])
        except Stop as stop:
            findings.append(Finding(link, hops, *stop.args))
    return Walk(folder, findings, len(links) - len(findings))


def covers(place, destination):
    own, names = place.split("/"), destination.split("/")
    return names[:len(own)] == own and ".." not in names[len(own):]


def apply_places(findings, places):
    """Returns the links that are allowed, the findings that remain and the unused places."""
    allowed, remaining, unused = [], [], set(places)
    for finding in findings:
        leaves = finding.verdict == "outside"
        covering = {place for place in places if leaves and covers(place, finding.destination)}
        (allowed if covering else remaining).append(finding)
        unused -= covering
    return allowed, remaining, sorted(unused)


def apply_limit(findings, limit):
    """Returns the findings that are shown."""
    if limit is None:
        return findings
    later = [found for found in findings[limit:] if found.verdict in ("outside", "unresolved")]
    return findings[:limit] + later


def counted(number, noun):
    return f"{number} {noun}{'' if number == 1 else 's'}"


def word_finding(finding):
    text = f"{finding.verdict}: {finding.link}\n{''.join(finding.hops)}  {finding.reason}\n"
    if finding.verdict == "outside":
        text += f"  it leads to {finding.destination}\n"
    return text + "\n"


def word_last_line(findings, sound_links, allowed, counts_allowed):
    sound = counted(sound_links, "sound link")
    allowed_count = f", {len(allowed)} allowed" if counts_allowed else ""
    if not findings:
        return f"passed: {sound}{allowed_count}\n"
    counts = collections.Counter(finding.verdict for finding in findings)
    verdicts = ["outside", "looping", "dangling", "unresolved"]
    totals = ", ".join(f"{counts[verdict]} {verdict}" for verdict in verdicts)
    return f"FAILED: {totals}{allowed_count}, and {sound}\n"


def plain_report(walk, places, limit):
    allowed, findings, unused = apply_places(walk.findings, places)
    shown = apply_limit(findings, limit)

    parts = [f"allowed: {each.link} leads to {each.destination}\n" for each in allowed]
    parts += [f"unused: {place}\n" for place in unused]
    if parts:
        parts.append("\n")
    parts += map(word_finding, shown)
    if left_out := len(findings) - len(shown):
        parts.append(f"not shown: {counted(left_out, 'finding')}\n")
    parts.append(word_last_line(findings, walk.sound_links, allowed, counts_allowed=bool(places)))
    return "".join(parts)


def run_and_compare(walk, places=(), limit=None):
    """Runs the program, and returns the run if its whole report is the plain one."""
    command = [os.environ["PROGRAM"], walk.folder, *(f"--allow={place}" for place in places)]
    if limit is not None:
        command.append(f"--max-findings={limit}")
    run = subprocess.run(command, capture_output=True, text=True)
    plain = plain_report(walk, places, limit)
    assert run.stdout == plain, f"{command}: expected\n{plain}\nand the report is\n{run.stdout}"
    return run


def random_target(rng):
    names = rng.choices(NAMES + ["..", "..", "."], k=rng.choice([1, 1, 2, 2, 3, 5]))
    start = "/" if rng.random() < 0.02 else ""
    return start + rng.choice(["/"] * 5 + ["//"]).join(names) + rng.choice([""] * 5 + ["/"])


def fill(rng, folder, depth):
    """Makes a random folder, and returns the paths of its links."""
    os.mkdir(folder)
    links = []
    for name in NAMES:
        path = f"{folder}/{name}"
        kind = rng.choices(["folder", "link", "file", "nothing"], [4 if depth else 0, 6, 1, 1])[0]
        if kind == "folder":
            links += fill(rng, path, depth - 1)
        elif kind == "link":
            os.symlink(random_target(rng), path)
            links.append(path)
        elif kind == "file":
            open(path, "w").close()
    return links


def random_place(rng):
    start = rng.choice(["/", "../", "../", "../", "../../"])
    return start + "/".join(rng.choices(NAMES, k=rng.choice([1, 1, 2])))


def compare_with_limit(seed, walk, places, whole):
    """Repeats the run `whole` with a limit, from 0 to one more than it has findings."""
    last_line = whole.stdout.splitlines()[-1]
    verdict = "(?:outside|looping|dangling|unresolved)"
    total = sum(map(int, re.findall(rf"(\d+) {verdict}", last_line)))
    limit = random.Random(f"limit {seed} {places or None}").randint(0, total + 1)
    run = run_and_compare(walk, places, limit)

    # Whatever the rules say, the limit mustn't change the outcome, lose a finding or hide a way out.
    assert (run.returncode, run.stdout.splitlines()[-1]) == (whole.returncode, last_line), seed
    shown = len(re.findall(rf"^{verdict}: ", run.stdout, re.MULTILINE))
    left_out = sum(map(int, re.findall(r"^not shown: (\d+)", run.stdout, re.MULTILINE)))
    assert shown + left_out == total, (seed, limit)
    way_out = re.compile(r"^(?:allowed|outside|unresolved): .*", re.MULTILINE)
    assert way_out.findall(run.stdout) == way_out.findall(whole.stdout), (seed, limit)
    limited_runs["below" if limit < total else "at" if limit == total else "above"] += 1


def compare_with_places(seed, walk, verdicts):
    rng = random.Random(f"places {seed}")
    places = [random_place(rng) for _ in range(rng.randint(1, 6))]

    # Those seldom cover a link, so add the first few names of some real destinations.
    for destination in (found.destination for found in walk.findings if found.verdict == "outside"):
        names = destination.split("/")
        place = "/".join(names[:rng.randint(min(2, len(names)), len(names))])
        if re.fullmatch(r"(/|(\.\./)+)((a|b|\.c|\.\.\.)(/|$))+", place):
            places.append(place)

    run = run_and_compare(walk, places)

    # Whatever the rules say, a link that's let through has to really end up in one of the places.
    folder = walk.folder
    allowed = re.findall(r"^allowed: (\S*)", run.stdout, re.MULTILINE)
    real_places = tuple(os.path.realpath(os.path.join(folder, place)) + "/" for place in places)
    for link in allowed:
        assert verdicts[link] == "outside", (seed, link)
        assert (os.path.realpath(f"{folder}/{link}") + "/").startswith(real_places), (seed, link)
    passes = all(verdict == "sound" or link in allowed for link, verdict in verdicts.items())
    assert run.returncode == (0 if passes else 1), f"seed {seed}: exit code {run.returncode}"
    place_lines.update(re.findall(r"^(allowed|unused):", run.stdout, re.MULTILINE))
    compare_with_limit(seed, walk, places, run)


def compare(seed):
    """Returns the kernel's verdicts on one folder, having checked that the program agrees."""
    folder = f"release{seed}"
    links = [os.path.relpath(path, folder) for path in fill(random.Random(seed), folder, 3)]
    root = os.open(folder, os.O_PATH)
    expected = {link: kernel_verdict(root, link) for link in links}
    os.close(root)
    bad = {link: verdict for link, verdict in expected.items() if verdict != "sound"}

    walk = plain_walk(folder, links)
    chain_lengths.update(len(finding.hops) for finding in walk.findings)
    run = run_and_compare(walk)
    found = re.findall(r"^(outside|looping|dangling|unresolved): (.*)$", run.stdout, re.MULTILINE)
    reported = {link: verdict for verdict, link in found}
    assert reported == bad, f"seed {seed}: the kernel says {bad}, and the report is\n{run.stdout}"
    assert run.returncode == (1 if bad else 0), f"seed {seed}: exit code {run.returncode}"
    compare_with_limit(seed, walk, [], run)
    compare_with_places(seed, walk, expected)
    return expected.values()


if open_beneath(os.open(".", os.O_PATH), ".") in (errno.ENOSYS, errno.EPERM):
    with open(os.environ["SKIP_FILE"], "w") as skip:
        skip.write("this machine has no openat2")
    sys.exit(0)

seen = collections.Counter(verdict for seed in range(500) for verdict in compare(seed))
print(dict(seen), dict(chain_lengths), dict(place_lines), dict(limited_runs))
assert all(seen[verdict] >= 500 for verdict in ["sound", *VERDICTS.values()]), seen
assert sum(count for hops, count in chain_lengths.items() if hops > 2) >= 500, chain_lengths
assert place_lines["allowed"] >= 200 and place_lines["unused"] >= 200, place_lines
assert all(limited_runs[kind] >= 50 for kind in ["below", "at", "above"]), limited_runs
