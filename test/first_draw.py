#!/usr/bin/env python3
"""Follows README.md's first example as a newcomer would, and expects just the output it shows."""

import pathlib
import shutil
import tempfile

from importer import readme_blocks, run


def main():
    [commands] = readme_blocks("sh")
    [output] = readme_blocks("text")
    program = readme_blocks("stet")[0]
    with tempfile.TemporaryDirectory(prefix="newcomer-") as name:
        folder = pathlib.Path(name)
        scratch = shutil.ignore_patterns(".*", "__pycache__", "tmp", "out")
        shutil.copytree(".", folder / "ballot", ignore=scratch)
        run(folder, "sh", "-ec", commands)
        (folder / "office/src/main.stet").write_text(program)
        assert run(folder / "office", "stet", "run") == output.strip()


main()
