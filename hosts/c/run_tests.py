"""Runs every test that unittest finds in this folder, on the built tool whose path is in RESCUE."""

import subprocess
import sys
import unittest
from concurrent.futures import ThreadPoolExecutor
from pathlib import Path

FOLDER = Path(__file__).parent

# The tests spend most of their time waiting, so several run side by side, each in its own process.
AT_ONCE = 8


def names_in(suite):
    for test in suite:
        yield from names_in(test) if isinstance(test, unittest.TestSuite) else [test.id()]


def passes(name):
    run = subprocess.run([sys.executable, "-B", "-m", "unittest", name], cwd=FOLDER, capture_output=True, text=True)
    if run.returncode != 0:
        print(run.stdout + run.stderr, flush=True)
    return run.returncode == 0


def main():
    loader = unittest.TestLoader()
    names = list(names_in(loader.discover(FOLDER)))
    if loader.errors or not names:
        sys.exit("\n".join(loader.errors) or "no tests were found")

    with ThreadPoolExecutor(AT_ONCE) as pool:
        passed = sum(pool.map(passes, names))
    print(f"{passed} of {len(names)} tests passed")
    sys.exit(0 if passed == len(names) else 1)


if __name__ == "__main__":
    main()
