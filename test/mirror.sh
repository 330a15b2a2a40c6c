#!/bin/sh
# Builds the sample daemon, and runs its tests. It has a folder of its own, as hosts.sh runs beside it.
set -eu

stet build --lib c settler.stet -o dist/daemon
cc -O2 -Wall -Wextra -iquote dist/daemon hosts/c/mirror.c dist/daemon/libsettler.a -pthread -o dist/daemon/mirror
python3 -B hosts/c/test_mirror.py dist/daemon/mirror
