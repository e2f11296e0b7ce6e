#!/bin/sh
# Builds the program on a failing disk (faults.h), and checks that no partial answer is believed.
set -eu
. "$(dirname "$0")/checks.sh"

project=$(dirname "$0")/..
mkdir faulty
cp -R "$project/package.stet" "$project/src" faulty/
cat "$project/test/faults.h" "$project/src/deployment.c" > faulty/src/deployment.c
(cd faulty && stet build --dev -o tmp/main)
PROGRAM=$PWD/faulty/tmp/main

# Makes a release whose one folder has three sound links.
make_release() {
  rm -rf release
  mkdir -p "release/$1"
  for link in a b c; do ln -s . "release/$1/$link"; done
}

# With "." and "..", listing that folder takes six calls of readdir and four of fstatat.
for folder in $(seq -f readdir-%g 6) $(seq -f fstatat-%g 4); do
  make_release "$folder"
  check_whole_report 1 release <<END
unresolved: $folder
  $folder can't be read: Input/output error

FAILED: 0 outside, 0 looping, 0 dangling, 1 unresolved, and 0 sound links
END
  check_whole_refusal "can't list release/$folder: Input/output error" "release/$folder"
done

# These faults never come, which shows that the loop above has tried every call.
for folder in readdir-7 fstatat-5; do
  make_release "$folder"
  echo 'passed: 3 sound links' | check_whole_report 0 release
done

make_release lib
ln -s lib release/readlink
ln -s readlink/a release/through
check_whole_report 1 release <<'END'
unresolved: readlink
  readlink can't be read: Input/output error

unresolved: through
  1. through -> readlink/a
  readlink can't be read: Input/output error

FAILED: 0 outside, 0 looping, 0 dangling, 2 unresolved, and 3 sound links
END
