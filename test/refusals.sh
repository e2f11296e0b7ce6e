#!/bin/sh
# Checks what a refusal says, and which one is given when several things are wrong.
set -eu
. "$(dirname "$0")/checks.sh"

mkdir release
echo x > release/app
rule='it has to begin with "/" or a run of "..", and go on with names other than ".."'

check_whole_refusal "too few arguments for FOLDER: expected 1 (see --help)"
check_whole_refusal "can't list gone: No such file or directory" gone
check_whole_refusal "can't list release/app: Not a directory" release/app
check_whole_refusal "shared isn't a place: $rule" release --allow shared
check_whole_refusal "can't read \"missing.txt\": no such file or folder" \
  release --allow-from missing.txt

# FOLDER comes first, and then each FILE in turn, up to its first bad line.
check_whole_refusal "can't list release/app: Not a directory" release/app --allow shared
printf '/opt\nmy data\n/\n' > release/places
check_whole_refusal "release/places, line 2: \"my data\" isn't a place: $rule" \
  release --allow-from release/places --allow-from missing.txt

# A run whose report was lost doesn't pass.
code=0
"$PROGRAM" release > /dev/full 2> errors || code=$?
test "$code" = 2
echo 'linktrace: the report is incomplete: "standard output": the disk is full' |
  diff -u - errors
