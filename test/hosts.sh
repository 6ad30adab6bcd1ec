#!/bin/sh
# Builds the library and the C tool, and runs the tool's tests. It runs in the package's folder.
set -e

stet build --lib c kermit.stet -o dist/c
cc -O2 -Wall -Wextra -Werror -iquote dist/c hosts/c/rescue.c dist/c/libkermit.a -o dist/rescue
RESCUE=dist/rescue python3 -B -m unittest discover -s hosts/c
