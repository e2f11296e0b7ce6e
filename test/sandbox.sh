#!/bin/sh
# Checks what README.md says about which folders the sandbox lets the program read.
set -eu

# Usage: check EXIT_CODE FOLDER TEXT_IN_OUTPUT [OPTION]
check() {
  code=0
  "$PROGRAM" "$2" ${4:+"$4"} > output 2>&1 || code=$?
  cat output
  test "$code" = "$1"
  grep -qF "$3" output
}

mkdir -p users/home/release
ln -s ../.. users/home/release/out
export HOME="$PWD/users/home"
check 1 users/home/release 'outside: out'
check 1 users/home 'outside: release/out'
check 2 users 'contains HOME'
check 2 / 'contains HOME'

for folder in /dev /proc/sys /sys; do
  check 2 "$folder" 'is in /dev, /proc or /sys'
done

# A name with a line break can't be granted, but a link to that folder can.
two_lines=$(printf 'two\nlines')
mkdir "$two_lines"
ln -s "$two_lines" one_line
check 2 "$two_lines" "can't list two\\x0alines: its name has a line break"
check 0 one_line 'passed: 0 sound links'

# No other byte in a name keeps a folder from being checked.
for byte in $(seq 1 9) $(seq 11 46) $(seq 48 255); do
  folder=$(printf "a\\$(printf %o "$byte")z")
  mkdir "$folder"
  check 0 "$folder" 'passed: 0 sound links'
done

# Permissions are blamed when they're at fault.
mkdir closed
trap 'chmod 755 closed' EXIT
for mode in 000 111 444; do
  chmod "$mode" closed
  check 2 closed "linktrace: can't list closed: Permission denied"
done

# Root gets no special rights. Only root can give a folder away, so only root runs this part.
if [ "$(id -u)" = 0 ]; then
  mkdir -p release/theirs
  ln -s ../.. release/theirs/out
  chown 12345:12345 release/theirs
  chmod 755 release/theirs
  check 1 release 'outside: theirs/out'
  chmod 700 release/theirs
  check 1 release "theirs can't be read: Permission denied"
  grep -qx 'unresolved: theirs' output
  check 2 release/theirs "can't list release/theirs: Permission denied"
  mkdir release/theirs/open
  (cd release/theirs/open && check 2 . "can't list .: Permission denied")

  # Nor can it vouch for a FILE in there, which has to be named some other way.
  touch release/theirs/places
  mkdir release/mine
  check 2 release/mine "can't be sure" --allow-from=release/mine/../theirs/places
  check 0 release/mine passed --allow-from=release/theirs/places
fi
