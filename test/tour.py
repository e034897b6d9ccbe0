#!/usr/bin/env python3
"""Runs README.md's tour as it's written, and compares what comes back with what it shows."""
import os
import pathlib
import re
import shutil
import subprocess

README = (pathlib.Path(__file__).resolve().parent.parent / "README.md").read_text(encoding="utf-8")


def main():
    if not all(shutil.which(tool) for tool in ["bash", "curl", "jq"]):
        pathlib.Path(os.environ["SKIP_FILE"]).write_text("The tour needs bash, curl and jq.")
        return

    [tour] = re.findall(r"^```sh\n(.*?)^```", README, re.DOTALL | re.MULTILINE)
    os.mkdir("tmp")
    os.symlink(os.environ["PROGRAM"], "tmp/main")
    printed = subprocess.run(
        ["bash", "-c", tour + "wait"],
        env={**os.environ, "TMPDIR": os.getcwd()},
        stdout=subprocess.PIPE,
        encoding="utf-8",
        check=True,
    ).stdout
    assert printed.splitlines() == re.findall(r"^#> (.*)", tour, re.MULTILINE), printed


main()
