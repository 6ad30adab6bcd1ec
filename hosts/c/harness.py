"""Starts the built tool, whose path is in RESCUE, on a pseudo-terminal and in a folder of its own."""

import os
import subprocess
import tempfile
import tty
import unittest
from pathlib import Path

RESCUE = os.path.abspath(os.environ["RESCUE"])
TIME_LIMIT = 120


class ToolTest(unittest.TestCase):
    def setUp(self):
        self.folder = Path(self.enterContext(tempfile.TemporaryDirectory()))
        self.inbox = self.folder / "inbox"
        self.inbox.mkdir()

    def start_afresh(self):
        """Closes the last run's port, and makes an empty folder for the next."""
        self.doCleanups()
        self.setUp()

    def start(self, options, command, arguments, prepare=lambda far, near: None, **popen):
        """Returns the tool's process, and the far end of its port."""
        far, near = os.openpty()
        tty.setraw(near)
        prepare(far, near)
        self.addCleanup(os.close, far)
        self.addCleanup(os.close, near)
        return self.launch([RESCUE, "-t", "1", *options, command, os.ttyname(near), *arguments], **popen), far

    def launch(self, words, **popen):
        process = self.enterContext(subprocess.Popen(
            words, cwd=self.folder, text=True, stdout=subprocess.PIPE, stderr=subprocess.PIPE, **popen))
        self.addCleanup(process.kill)
        return process

    def result(self, process):
        output, errors = process.communicate(timeout=TIME_LIMIT)
        return process.returncode, output, errors

    def write(self, files):
        for name, contents in files.items():
            (self.folder / name).write_bytes(contents)

    def fill_inbox(self, files):
        for name, contents in files.items():
            (self.inbox / name).write_bytes(contents)

    def received(self):
        return {path.name: path.read_bytes() for path in self.inbox.iterdir()}
