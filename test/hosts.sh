#!/bin/sh
# Builds the library and its C callers, and runs their tests. It runs in the package's folder.
set -e

stet build --lib c kermit.stet -o dist/c
for program in demo rescue; do
  cc -O2 -Wall -Wextra -Werror -iquote dist/c hosts/c/$program.c dist/c/libkermit.a -o dist/$program
done

dist/demo
RESCUE="$PWD/dist/rescue" python3 -B hosts/c/run_tests.py
