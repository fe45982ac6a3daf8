#!/bin/sh
# Runs the large nights with the one that has pauses and long limits at full size too. That takes about
# seven minutes. Run it in the package's folder.
set -eu

stet build --lib c steptest.stet -o dist/c
cc -O2 -Wall -Wextra -Werror -iquote dist/c hosts/c/large_test.c dist/c/libsteptest.a -pthread -o dist/large_slow
dist/large_slow 50 50
