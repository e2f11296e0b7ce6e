#!/bin/sh
# Runs the built program on real folders that are unreadable, too deep, or as costly as can be.
set -eu
. "$(dirname "$0")/checks.sh"

# The sandbox has none of root's privileges, so this works for any user.
mkdir -p locked/closed locked/not_searchable
ln -s ../.. locked/closed/hidden
ln -s not_searchable/.. locked/through
trap 'chmod 755 locked/closed locked/not_searchable' EXIT
chmod 000 locked/closed
chmod 444 locked/not_searchable
check_last_line 'FAILED: 0 outside, 0 looping, 0 dangling, 3 unresolved, and 0 sound links' 1 locked
test "$(grep -c "can't be read: Permission denied" output)" = 3

bottom=deep/$(printf 'd/%.0s' $(seq 256))
mkdir -p "$bottom"
ln -s "$(printf '../%.0s' $(seq 256))" "$bottom/top"
check_last_line 'passed: 1 sound link' 0 deep
ln -s top/.. "$bottom/out"
mkdir "$bottom/d"
check_last_line 'FAILED: 1 outside, 0 looping, 0 dangling, 1 unresolved, and 1 sound link' 1 deep
grep -q 'is more than 256 folders deep' output

# This path is longer than any that Linux accepts.
mkdir -p "long/$(printf '%0250d/' $(seq 20))"
check_last_line 'FAILED: 0 outside, 0 looping, 0 dangling, 1 unresolved, and 0 sound links' 1 long
grep -q 'has a path of more than 2048 bytes' output

# The limit is on paths in the folder, so the folder's own path doesn't count against it.
far=far/$(printf '%0250d/' $(seq 12))
inside=$(printf '%0250d/' $(seq 8))
mkdir -p "near/$inside" "$far"
ln -s . "near/$inside/here"
check_last_line 'passed: 1 sound link' 0 near
mv near "$far"
check_last_line 'passed: 1 sound link' 0 "${far}near"

# In "wide", there are 100,000 links. In "costly", 1,000 each take 40 hops of the longest target.
python3 - <<'END'
import os

for package in range(1000):
    os.makedirs(f"wide/{package}")
    for link in range(100):
        os.symlink(f"../{(package + 1) % 1000}", f"wide/{package}/{link}")

os.makedirs("costly/d")
detour = "d/../" * 409
for hop in range(39):
    os.symlink(f"{detour}{hop + 1 if hop < 38 else 'd'}", f"costly/{hop}")
for link in range(1000):
    os.symlink(f"{detour}0", f"costly/start{link}")
END
check_last_line 'passed: 100,000 sound links' 0 wide
check_last_line 'passed: 1,039 sound links' 0 costly

# In "leaving", 100,000 links use half of 10,000 places. In "farthest", one link has the longest
# destination that there can be, of 40 targets, and thousands of places lie one inside another.
python3 - <<'END'
import os

for package in range(1000):
    os.makedirs(f"leaving/{package}")
    for link in range(100):
        os.symlink(f"../../shared/{(package * 100 + link) % 5000}/a", f"leaving/{package}/{link}")
with open("leaving.txt", "w") as places:
    places.writelines(f"../shared/{number}\n" for number in range(10_000))

os.mkdir("farthest")
for hop in range(40):
    os.symlink((f"{hop + 1:02}" if hop < 39 else "..") + "/a" * 1023, f"farthest/{hop:02}")
with open("farthest.txt", "w") as places:
    places.writelines(f"..{'/a' * depth}\n" for depth in range(1, 2001))
END
check_last_line 'passed: 0 sound links, 100,000 allowed' 0 leaving --allow-from=leaving.txt
test "$(grep -c '^unused: ' output)" = 5000
check_last_line 'passed: 0 sound links, 40 allowed' 0 farthest --allow-from=farthest.txt
test "$(head -n 1 output)" = "allowed: 00 leads to ..$(printf '/a%.0s' $(seq 40920))"

# With no places, every link in "leaving" is a finding, which takes five lines.
failed='FAILED: 100,000 outside, 0 looping, 0 dangling, 0 unresolved, and 0 sound links'
check_last_line "$failed" 1 leaving --max-findings=1000000
test "$(wc -l < output)" = 500001
check_last_line "$failed" 1 leaving --max-findings=3
test "$(wc -l < output)" = 500001

# One folder down, those links all dangle, which takes four lines. The one way out comes last.
mkdir buried
mv leaving buried
ln -s ../secret buried/z
failed='FAILED: 1 outside, 0 looping, 100,000 dangling, 0 unresolved, and 0 sound links'
check_last_line "$failed" 1 buried --max-findings=3
test "$(wc -l < output)" = 19
test "$(sed -n 13p output)" = 'outside: z'
test "$(sed -n 18p output)" = 'not shown: 99,997 findings'
