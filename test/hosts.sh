#!/bin/sh
# Builds the library for C, and runs its C callers. It runs in the package's folder.
set -eu

stet build --lib c ekiden.stet -o dist/c

compile() {
  cc -O2 -Wall -Wextra -Werror -iquote dist/c "hosts/c/$1.c" dist/c/libekiden.a -pthread -o "dist/$1"
}

compile test_api
dist/test_api

compile timebook
dist/timebook < hosts/c/race.txt > dist/race.out
diff hosts/c/race.expected dist/race.out

status=0
dist/timebook < hosts/c/mistakes.txt > dist/mistakes.out || status=$?
diff hosts/c/mistakes.expected dist/mistakes.out
test "$status" = 1
