#!/usr/bin/env python3
# Runs README.md's example with the built program, $PROGRAM. It runs in an empty folder.
import os, pathlib, re, subprocess

readme = (pathlib.Path(__file__).resolve().parent.parent / "README.md").read_text()


def blocks(kind):
    return "".join(re.findall(f"^```{kind}\n(.*?)^```$", readme, re.M | re.S))


os.symlink(os.environ["PROGRAM"], "straighten")
ran = subprocess.run(["sh", "-c", blocks("sh")], capture_output=True, text=True)
assert ran.stdout and (ran.stdout, ran.stderr) == (blocks("text"), ""), ran
