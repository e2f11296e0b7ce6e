#!/bin/sh
# Runs the built program with --max-findings, and compares its whole output and its exit code.
set -eu
. "$(dirname "$0")/checks.sh"

"$PROGRAM" --help > help
grep -q -e '--max-findings N .*first N findings' help
grep -q 'outside or unresolved' help

mkdir release
echo x > release/app
echo 'passed: 0 sound links' | check_whole_report 0 --max-findings 1000000 release
echo 'passed: 0 sound links' | check_whole_report 0 release --max-findings ten --max-findings +007
check_whole_report 0 release --max-findings 0 --allow /opt/python --allow ../shared <<'END'
unused: ../shared
unused: /opt/python

passed: 0 sound links, 0 allowed
END

for limit in 1000001 -1 ten '' ' 1' 1.5 1e3 0x10 1,000 1_000 18446744073709551617; do
  check_refusal_has '--max-findings' release --max-findings "$limit"
  check_refusal_has '--max-findings' release --max-findings="$limit"
done
check_refusal_has '--max-findings' release --max-findings

ln -s store/a release/a
ln -s a release/b
ln -s c release/c
ln -s store/d release/d
ln -s ../../shared/log release/log
ln -s app release/start
check_whole_report 1 release --allow ../../shared --max-findings 2 <<'END'
allowed: log leads to ../../shared/log

dangling: a
  1. a -> store/a
  store doesn't exist

dangling: b
  1. b -> a
  2. a -> store/a
  store doesn't exist

not shown: 2 findings
FAILED: 0 outside, 1 looping, 3 dangling, 0 unresolved, 1 allowed, and 1 sound link
END

rm release/b release/c release/d release/log
check_whole_report 1 release --max-findings 0 <<'END'
not shown: 1 finding
FAILED: 0 outside, 0 looping, 1 dangling, 0 unresolved, and 1 sound link
END

check_whole_report 1 release --max-findings 0 --max-findings 1 <<'END'
dangling: a
  1. a -> store/a
  store doesn't exist

FAILED: 0 outside, 0 looping, 1 dangling, 0 unresolved, and 1 sound link
END

# Only looping and dangling links are left out, and they're still counted.
ln -s .. release/out
ln -s loop release/loop
ln -s "$(printf './%.0s' $(seq 1025))" release/long
cat > expected <<'END'
unresolved: long
  long has a target of more than 2048 bytes, which may be cut short

outside: out
  1. out -> ..
  a ".." in the target of out steps out of the deployment folder
  it leads to ..

not shown: 2 findings
FAILED: 1 outside, 1 looping, 1 dangling, 1 unresolved, and 1 sound link
END
for zero in 0 00 +0 -0; do check_whole_report 1 release --max-findings "$zero" < expected; done

# Only the last N is read, even if an earlier one is larger or wrong.
for earlier in 9 ten; do
  check_whole_report 1 release --max-findings "$earlier" --max-findings 0 < expected
done

# A link that leaves is shown however late it comes.
mkdir late
ln -s gone late/a
ln -s ../secret late/z
check_whole_report 1 late --max-findings 1 <<'END'
dangling: a
  1. a -> gone
  gone doesn't exist

outside: z
  1. z -> ../secret
  a ".." in the target of z steps out of the deployment folder
  it leads to ../secret

FAILED: 1 outside, 0 looping, 1 dangling, 0 unresolved, and 0 sound links
END

# One that comes early still counts toward N.
mkdir both
ln -s ../old both/a
ln -s gone both/b
ln -s c both/c
ln -s ../secret both/z
check_whole_report 1 both --max-findings 1 <<'END'
outside: a
  1. a -> ../old
  a ".." in the target of a steps out of the deployment folder
  it leads to ../old

outside: z
  1. z -> ../secret
  a ".." in the target of z steps out of the deployment folder
  it leads to ../secret

not shown: 2 findings
FAILED: 2 outside, 1 looping, 1 dangling, 0 unresolved, and 0 sound links
END

check_whole_report 1 both --allow ../old --max-findings 0 <<'END'
allowed: a leads to ../old

outside: z
  1. z -> ../secret
  a ".." in the target of z steps out of the deployment folder
  it leads to ../secret

not shown: 2 findings
FAILED: 1 outside, 1 looping, 1 dangling, 0 unresolved, 1 allowed, and 0 sound links
END

# What's unresolved could hide a way out, so it's shown too.
# Usage: make_too_deep NAME > FINDING
make_too_deep() {
  path=$(printf "$1/%.0s" $(seq 256))$1
  mkdir -p "deep/$path"
  printf 'unresolved: %s\n  %s is more than 256 folders deep\n\n' "$path" "$path"
}

make_too_deep d > findings
check_whole_report 1 deep --max-findings 0 <<END
$(cat findings)

FAILED: 0 outside, 0 looping, 0 dangling, 1 unresolved, and 0 sound links
END

make_too_deep e >> findings
check_whole_report 1 deep --max-findings 1 --allow ../shared <<END
unused: ../shared

$(cat findings)

FAILED: 0 outside, 0 looping, 0 dangling, 2 unresolved, 0 allowed, and 0 sound links
END
