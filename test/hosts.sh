#!/bin/sh
# Builds the library and its small callers in C, and runs them. It runs in the package's folder.
set -eu

stet build --lib c settler.stet -o dist/c
for program in save test_library; do
  cc -O2 -Wall -Wextra -iquote dist/c "hosts/c/$program.c" dist/c/libsettler.a -pthread -o "dist/$program"
done

test "$(dist/save)" = "502 ms: update notes.txt"
dist/test_library
