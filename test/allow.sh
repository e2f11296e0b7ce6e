#!/bin/sh
# Runs the built program with allowed places, and compares its whole output and its exit code.
set -eu
. "$(dirname "$0")/checks.sh"

mkdir -p plain release/bin release/config
echo x > plain/app

check_whole_report 0 plain --allow /opt//python/. --allow ./../../shared/ --allow ../../shared \
  --allow '../my data' <<'END'
unused: ../../shared
unused: "../my data"
unused: /opt/python

passed: 0 sound links, 0 allowed
END

check_refusal_has "../.. isn't a place" plain --allow ../shared --allow ../..
for place in / shared ../a/../b ./shared/ -x; do
  check_refusal_has "linktrace: $place isn't a place" plain --allow "$place"
done
check_refusal_has "\"\" isn't a place" plain --allow ''

ln -s python3 release/bin/python
ln -s /opt/python/bin/python3 release/bin/python3
ln -s top/../../shared//key release/config/key
ln -s .. release/config/top
ln -s log/./app.log release/latest
ln -s ../../shared/log/ release/log
check_whole_report 0 release --allow /opt/python --allow ../../shared \
  --allow ../../shared/log <<'END'
allowed: bin/python leads to /opt/python/bin/python3
allowed: bin/python3 leads to /opt/python/bin/python3
allowed: config/key leads to ../../shared/key
allowed: latest leads to ../../shared/log/app.log
allowed: log leads to ../../shared/log

passed: 1 sound link, 5 allowed
END

rm release/bin/python release/bin/python3
ln -s nothing release/gone
ln -s ../../shared/log-old release/old
ln -s log/../key release/up
check_whole_report 1 release --allow ../../shared/log --allow /opt/python <<'END'
allowed: latest leads to ../../shared/log/app.log
allowed: log leads to ../../shared/log
unused: /opt/python

outside: config/key
  1. config/key -> top/../../shared//key
  2. config/top -> ..
  a ".." in the target of config/key steps out of the deployment folder
  it leads to ../../shared/key

dangling: gone
  1. gone -> nothing
  nothing doesn't exist

outside: old
  1. old -> ../../shared/log-old
  a ".." in the target of old steps out of the deployment folder
  it leads to ../../shared/log-old

outside: up
  1. up -> log/../key
  2. log -> ../../shared/log/
  a ".." in the target of log steps out of the deployment folder
  it leads to ../../shared/log/../key

FAILED: 3 outside, 0 looping, 1 dangling, 0 unresolved, 2 allowed, and 1 sound link
END

# A place needn't be UTF-8, and may hold the character that stands for such a byte in an argument.
latin=$(printf '/caf\351')
stand_in=$(printf '/caf\364\217\273\251')
mkdir bytes
ln -s "$latin/a" "bytes/$(printf 'two\nlines')"
check_whole_report 0 bytes --allow "$latin" --allow "$stand_in" <<'END'
allowed: "two\x0alines" leads to "/caf\xe9/a"
unused: "/caf\xf4\x8f\xbb\xa9"

passed: 0 sound links, 1 allowed
END

# Places in files.
mkdir more
printf '# Kept between releases\r\n../../shared\r\n\r\n/opt/python #3\r\n' > places.txt
printf '../../shared/\n/var/log' > more/places.txt
check_whole_report 0 --allow-from places.txt --allow /etc/ssl \
  --allow-from more/places.txt plain <<'END'
unused: ../../shared
unused: /etc/ssl
unused: "/opt/python #3"
unused: /var/log

passed: 0 sound links, 0 allowed
END

# Unused places are sorted before they're quoted.
printf '/é\n/a\\b\n/a/b\n/a-b\n/a"b\n/a b\n/a\tb\n' > places.txt
check_whole_report 0 plain --allow-from places.txt <<'END'
unused: "/a\x09b"
unused: "/a b"
unused: "/a\"b"
unused: /a-b
unused: /a/b
unused: "/a\\b"
unused: /é

passed: 0 sound links, 0 allowed
END

printf '# Nothing yet\n\n' > places.txt
echo 'passed: 0 sound links, 0 allowed' | check_whole_report 0 plain --allow-from places.txt

printf '# Places\n../shared\n\n/opt/../etc\n' > places.txt
check_refusal_has "places.txt, line 4: /opt/../etc isn't a place" plain --allow-from places.txt
check_refusal_has missing.txt plain --allow-from missing.txt
check_refusal_has more plain --allow-from more

# FILE may be anywhere, under any name, and may be a link, even in the folder, or a pipe.
printf '/caf\351\n' > "more$latin"
ln -s "more$latin" linked.txt
cp linked.txt bytes/places.txt
cat > expected <<'END'
allowed: "two\x0alines" leads to "/caf\xe9/a"

passed: 0 sound links, 1 allowed
END
for file in "more$latin" "$PWD/linked.txt" bytes/places.txt; do
  check_whole_report 0 bytes --allow-from="$file" < expected
done
cat linked.txt | "$PROGRAM" bytes --allow-from /dev/stdin | diff -u expected -

ln -s ../more/places.txt plain/places.txt
check_whole_report 0 plain --allow ../more --allow-from plain/places.txt <<'END'
allowed: places.txt leads to ../more/places.txt
unused: ../../shared
unused: /var/log

passed: 0 sound links, 1 allowed
END

# A FILE that's named through FOLDER may be anywhere that its path leads, and may be a pipe too.
mkdir -p own/config
printf '../../shared\n/opt' > own/config/places
check_whole_report 0 own --allow-from own/config/places <<'END'
unused: ../../shared
unused: /opt

passed: 0 sound links, 0 allowed
END

mkdir own-old
echo /opt > own/config/places
echo ../shared > own-old/places
check_whole_report 0 ./own/ --allow-from own//config/./places --allow-from own-old/places <<'END'
unused: ../shared
unused: /opt

passed: 0 sound links, 0 allowed
END

echo /opt/python > places
mkfifo own/pipe
timeout 60 cp places own/pipe &
for file in own/../places own/pipe; do
  printf 'unused: /opt/python\n\npassed: 0 sound links, 0 allowed\n' |
    check_whole_report 0 own --allow-from "$file"
done
check_refusal_has '"own/places": no such file' own --allow-from own/places

# What's in a place isn't looked at, so neither a loop nor a way on from there is noticed.
mkdir -p site/release site/shared
ln -s loop site/shared/loop
ln -s /etc site/shared/on
for name in gone loop on; do ln -s "../shared/$name" site/release; done
check_whole_report 0 site/release --allow ../shared <<'END'
allowed: gone leads to ../shared/gone
allowed: loop leads to ../shared/loop
allowed: on leads to ../shared/on

passed: 0 sound links, 3 allowed
END
