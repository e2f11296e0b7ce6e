#!/bin/sh
# Runs the built program on real folders, and compares its whole output and its exit code.
set -eu
. "$(dirname "$0")/checks.sh"

mkdir -p release/lib release/config
touch release/lib/libapp.so.1 secret
mkfifo release/pipe
ln -s libapp.so.1 release/lib/libapp.so
ln -s .. release/config/top
ln -s config/top/config/top/lib/libapp.so release/twice
ln -s pipe release/control
ln -s release current

# The folder itself may be named through a link.
for folder in release release/ current "$PWD/release"; do
  echo 'passed: 4 sound links' | check_whole_report 0 "$folder"
done

ln -s top/../secret release/config/key
ln -s /etc/hosts release/hosts
ln -s libold.so.1 release/lib/libold.so
ln -s pong release/ping
ln -s ping release/pong
ln -s "$(printf 'gone\377')" "release/$(printf 'two\nlines')"
check_whole_report 1 release <<'END'
outside: config/key
  1. config/key -> top/../secret
  2. config/top -> ..
  a ".." in the target of config/key steps out of the deployment folder
  it leads to ../secret

outside: hosts
  1. hosts -> /etc/hosts
  an absolute target names a place on the machine, not in what is shipped
  it leads to /etc/hosts

dangling: lib/libold.so
  1. lib/libold.so -> libold.so.1
  lib/libold.so.1 doesn't exist

looping: ping
  1. ping -> pong
  2. pong -> ping
  this comes back to ping, which isn't resolved yet

looping: pong
  1. pong -> ping
  2. ping -> pong
  this comes back to pong, which isn't resolved yet

dangling: "two\x0alines"
  1. "two\x0alines" -> "gone\xff"
  "gone\xff" doesn't exist

FAILED: 2 outside, 2 looping, 2 dangling, 0 unresolved, and 4 sound links
END

# Hidden links and hidden folders are shipped too.
mkdir -p hidden/node_modules/.bin
ln -s ../../../tool hidden/node_modules/.bin/tool
ln -s ../env hidden/.env
check_whole_report 1 hidden <<'END'
outside: .env
  1. .env -> ../env
  a ".." in the target of .env steps out of the deployment folder
  it leads to ../env

outside: node_modules/.bin/tool
  1. node_modules/.bin/tool -> ../../../tool
  a ".." in the target of node_modules/.bin/tool steps out of the deployment folder
  it leads to ../tool

FAILED: 2 outside, 0 looping, 0 dangling, 0 unresolved, and 0 sound links
END

# The part of "cut" that fits in readlink's buffer is a sound path, and the whole of it leaves.
mkdir long
longest=$(printf './%.0s' $(seq 1024))
ln -s "$longest" long/fits
ln -s "$longest./.." long/cut
check_whole_report 1 long <<'END'
unresolved: cut
  cut has a target of more than 2048 bytes, which may be cut short

FAILED: 0 outside, 0 looping, 0 dangling, 1 unresolved, and 1 sound link
END

# The folder's own name needn't be UTF-8, and may hold the character that stands for such a byte.
for folder in "$(printf 'caf\351\200')" "$(printf 'caf\364\217\273\251')"; do
  mkdir "$folder"
  ln -s . "$folder/here"
  echo 'passed: 1 sound link' | check_whole_report 0 "$folder"
done

# A folder may be right at a limit, and a plain file in it may be past that.
deepest=deep/$(printf 'd/%.0s' $(seq 256))
mkdir -p "$deepest"
echo x > "$deepest/app"
echo 'passed: 0 sound links' | check_whole_report 0 deep

at_limit=$(printf '%0250d/' $(seq 8))$(printf '%040d' 0)
for folder in "far/$at_limit" "far/${at_limit}b"; do
  mkdir -p "$folder"
  echo x > "$folder/app"
done
check_whole_report 1 far <<END
unresolved: ${at_limit}b
  ${at_limit}b has a path of more than 2048 bytes

FAILED: 0 outside, 0 looping, 0 dangling, 1 unresolved, and 0 sound links
END

# If its reader has gone, a run ends by SIGPIPE as other commands do, which a shell shows as 141.
mkdir empty
python3 - <<'END'
import os, signal, subprocess

reader, writer = os.pipe()
os.close(reader)
assert subprocess.run([os.environ["PROGRAM"], "empty"], stdout=writer).returncode == -signal.SIGPIPE
END
