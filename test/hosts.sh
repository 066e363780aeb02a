#!/bin/sh
# Builds the library for C, and runs its C callers. It runs in the package's folder.
set -eu

stet build --lib c ekiden.stet -o dist/c

compile() {
  program=dist/$(basename "$1" .c)
  cc -O2 -Wall -Wextra -Werror -iquote dist/c "$1" dist/c/libekiden.a -pthread -o "$program"
}

compile hosts/c/test_api.c
dist/test_api

compile hosts/c/timebook.c
for name in race forecast pace shift renumbered; do
  dist/timebook < "hosts/c/$name.txt" > "dist/$name.out"
  diff "hosts/c/$name.expected" "dist/$name.out"
done

for name in mistakes bad_shifts comments wrong_kind; do
  status=0
  dist/timebook < "hosts/c/$name.txt" > "dist/$name.out" || status=$?
  diff "hosts/c/$name.expected" "dist/$name.out"
  test "$status" = 1
done

# Prints one of README.md's code blocks, given its label and which of those it is, from 1.
readme_block() {
  awk -v fence="\`\`\`$1" -v wanted="$2" '
    /^```/ { is_wanted = ($0 == fence && ++count == wanted); next }
    is_wanted' README.md
}

# README.md's examples run as shown.
count=$(grep -c '^```commands$' README.md)
for example in $(seq "$count"); do
  readme_block commands "$example" | dist/timebook > dist/readme.out
  readme_block output "$example" | diff - dist/readme.out
done

readme_block c 1 > dist/readme.c
compile dist/readme.c
test "$(dist/readme)" = 2200

awk -v console=dist/timebook -v session=dist/session.txt -f hosts/c/timekeeper.awk

# The console mustn't report success if it lost a command or an answer.
expect_status() {
  wanted=$1
  shift
  status=0
  sh -c "$*" > dist/lost.out 2>&1 || status=$?
  test "$status" = "$wanted" || { echo "exit $status, not $wanted: $*"; exit 1; }
}

expect_status 2 'dist/timebook < hosts/c/race.txt >&-'
expect_status 2 'dist/timebook < hosts'
expect_status 1 "printf 'race 1 5000\n\000time 1 1 5000 15:00\n' | dist/timebook"
