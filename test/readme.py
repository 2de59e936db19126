#!/usr/bin/env python3
"""Runs README.md's example as it's shown, apart from the program's path and its port."""
import os
import re
import shlex
import subprocess
import textwrap
from pathlib import Path

from harness import PORT


def example_blocks():
    readme = (Path(__file__).resolve().parent.parent / "README.md").read_text()
    section = readme.split("## Backing up and restoring a disk\n")[1].split("\n## ")[0]
    blocks = re.findall(r"(?m)^ {4}.*\n(?:\n? {4}.*\n)*", section)
    return [textwrap.dedent(block).replace("9000", str(PORT)) for block in blocks]


def main():
    start, backup, listed, restore, restored = example_blocks()
    command = start.removeprefix("stet build\n")
    command = command.replace("tmp/main", shlex.quote(os.environ["PROGRAM"]))
    server = subprocess.Popen(["env", *shlex.split(command)], stdout=subprocess.PIPE)
    try:
        assert server.stdout.readline().startswith(b"listening")
        printed = subprocess.check_output(["bash", "-c", backup + restore], text=True, timeout=60)
        assert printed == "OK\n" * 6 + listed + restored, printed
        server.terminate()
        assert server.wait(30) == 0
    finally:
        server.kill()


if __name__ == "__main__":
    main()
