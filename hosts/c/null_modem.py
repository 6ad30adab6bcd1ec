"""Runs two shell commands as if a cable joined their serial ports. Each finds its own port in $PORT."""

import os
import select
import subprocess
import sys
import tty


def start(command):
    """Returns the command's process, and the far end of its port."""
    far, near = os.openpty()
    tty.setraw(near)
    return subprocess.Popen(command, shell=True, env={**os.environ, "PORT": os.ttyname(near)}), far


def main():
    if len(sys.argv) != 3:
        sys.exit("usage: null_modem.py COMMAND COMMAND")

    (first, left), (second, right) = map(start, sys.argv[1:])
    while first.poll() is None or second.poll() is None:
        for end in select.select([left, right], [], [], 0.1)[0]:
            os.write(right if end == left else left, os.read(end, 4096))
    sys.exit(first.returncode or second.returncode)


if __name__ == "__main__":
    main()
