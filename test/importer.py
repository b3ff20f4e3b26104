"""What the Python scripts share: README.md's samples, and a program that adds this package."""

import contextlib
import pathlib
import re
import subprocess
import tempfile


def readme_blocks(language):
    readme = pathlib.Path("README.md").read_text(encoding="utf-8")
    return re.findall(rf"```{language}\n(.*?)```", readme, re.S)


def readme_program(function):
    """Returns README.md's sample that declares this function, and its observer, imports first."""
    blocks = [code for code in readme_blocks("stet") if function in code or "fn observe" in code]
    lines = "".join(blocks).splitlines(True)
    return "".join(sorted(lines, key=lambda line: not line.startswith("import ")))


def run(folder, *command):
    """Returns what a command prints. It has to succeed."""
    done = subprocess.run(command, cwd=folder, capture_output=True, text=True)
    assert done.returncode == 0, f"{command} failed:\n{done.stdout}{done.stderr}"
    return done.stdout.strip()


@contextlib.contextmanager
def new_importer(program):
    """Gives the folder of a temporary project that adds this package, and has this main.stet."""
    with tempfile.TemporaryDirectory(prefix="importer-") as name:
        folder = pathlib.Path(name)
        run(folder, "stet", "new", ".", "tool", "empty")
        run(folder, "stet", "add", pathlib.Path.cwd(), "elections/ballot")
        (folder / "src/main.stet").write_text(program)
        yield folder
