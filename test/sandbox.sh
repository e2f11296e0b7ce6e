#!/bin/sh
# Checks what README.md says about which folders the sandbox lets the program read.
set -eu
. "$(dirname "$0")/checks.sh"

mkdir -p users/home/release
ln -s ../.. users/home/release/out
export HOME="$PWD/users/home"
check_report_has 'outside: out' 1 users/home/release
check_report_has 'outside: release/out' 1 users/home
check_refusal_has 'contains HOME' users
check_refusal_has 'contains HOME' /

for folder in /dev /proc/sys /sys; do
  check_refusal_has 'is in /dev, /proc or /sys' "$folder"
done

# A name with a line break can't be granted, but a link to that folder can.
two_lines=$(printf 'two\nlines')
mkdir "$two_lines"
ln -s "$two_lines" one_line
check_refusal_has "can't list two\\x0alines: its name has a line break" "$two_lines"
check_report_has 'passed: 0 sound links' 0 one_line

# No other byte in a name keeps a folder from being checked.
for byte in $(seq 1 9) $(seq 11 46) $(seq 48 255); do
  folder=$(printf "a\\$(printf %o "$byte")z")
  mkdir "$folder"
  check_report_has 'passed: 0 sound links' 0 "$folder"
done

# Permissions are blamed when they're at fault.
mkdir closed
trap 'chmod 755 closed' EXIT
for mode in 000 111 444; do
  chmod "$mode" closed
  check_refusal_has "linktrace: can't list closed: Permission denied" closed
done

# Root gets no special rights. Only root can give a folder away, so only root runs this part.
if [ "$(id -u)" = 0 ]; then
  mkdir -p release/theirs
  ln -s ../.. release/theirs/out
  chown 12345:12345 release/theirs
  chmod 755 release/theirs
  check_report_has 'outside: theirs/out' 1 release
  chmod 700 release/theirs
  check_report_has "theirs can't be read: Permission denied" 1 release
  grep -qx 'unresolved: theirs' output
  check_refusal_has "can't list release/theirs: Permission denied" release/theirs
  mkdir release/theirs/open
  (cd release/theirs/open && check_refusal_has "can't list .: Permission denied" .)

  # Nor can it vouch for a FILE in there, which has to be named some other way.
  touch release/theirs/places
  mkdir release/mine
  check_refusal_has "can't be sure" release/mine --allow-from=release/mine/../theirs/places
  check_report_has passed 0 release/mine --allow-from=release/theirs/places
fi
