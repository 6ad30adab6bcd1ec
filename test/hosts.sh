#!/bin/sh
# Builds the library and its C callers, and runs their tests. It runs in the package's folder.
set -e

stet build --lib c kermit.stet -o dist/c
for program in demo rescue; do
  cc -O2 -Wall -Wextra -Werror -iquote dist/c hosts/c/$program.c dist/c/libkermit.a -o dist/$program
done

dist/demo

# These tests spend most of their time waiting, so their classes run side by side.
for class in $(sed -n 's/^class \([A-Za-z]*\)([A-Za-z]*Test).*/\1/p' hosts/c/test_*.py | grep -v 'Test$'); do
  RESCUE=dist/rescue python3 -B -m unittest discover -s hosts/c -k ".$class." &
  runs="$runs $!"
done

status=0
for run in $runs; do wait "$run" || status=1; done
exit $status
