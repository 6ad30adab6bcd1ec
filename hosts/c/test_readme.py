"""Runs README.md's example as it's shown."""

import re
import textwrap
from pathlib import Path

from harness import RESCUE, ToolTest

PROJECT = Path(__file__).resolve().parents[2]


class Readme(ToolTest):
    def test_the_example_prints_what_it_says(self):
        text = (PROJECT / "README.md").read_text().partition("This example")[2]
        commands, output = map(textwrap.dedent, re.findall(r"(?:^    .*\n)+", text, re.MULTILINE)[:2])
        (self.folder / "hosts").symlink_to(PROJECT / "hosts")
        (self.folder / "dist").symlink_to(Path(RESCUE).parent)
        self.assertEqual(self.result(self.launch(["sh", "-ec", commands])), (0, output, ""))
