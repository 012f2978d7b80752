#!/usr/bin/env python3
"""Checks that no way of naming a file in the folder gets a plan written over it."""
import os, pathlib, subprocess, sys

sys.dont_write_bytecode = True
from harness import *


def contents():
    return {path: path.read_text() for path in pathlib.Path("run").rglob("*") if path.is_file()}


def audit_to(plan):
    """Has descriptor 3 and standard input open on the file "outside"."""
    command = '"$PROGRAM" audit run services.json --plan "$0" 3<>outside <&3'
    return subprocess.run(["sh", "-c", command, plan], capture_output=True, text=True)


expect_service("web")
record("web", dead_number())
audit()
before = contents()

os.link("run/web.pid", "outside")
refusal = audit_to("/dev/fd/3")
assert (refusal.returncode, refusal.stdout, contents()) == (2, "", before), refusal
assert "outside the folder" in refusal.stderr, refusal
os.remove("outside")

# Whichever file it is, and however it's reached, it keeps its bytes and both of its names.
others = ["unlisted.pid", "notes", ".web.pid.pidaudit-aside", "sub/notes"]
os.mkdir("run/sub")
for name in others:
    with open(f"run/{name}", "w") as file:
        file.write("1\n")
before = contents()

os.symlink("outside", "to-file")
os.symlink("/dev/fd/3", "to-descriptor")
os.symlink("/dev/fd", "descriptors")
plans = ["/dev/fd/3", "//dev/fd/3", "/dev/stdin", "/proc/self/fd/3", "to-descriptor", "descriptors/3", "to-file", "outside"]
for name in "web.pid", *others:
    os.link(f"run/{name}", "outside")
    for plan in plans:
        refusal = audit_to(plan)
        assert (refusal.returncode, refusal.stdout, contents()) == (2, "", before), (name, refusal)
        assert os.path.samefile(f"run/{name}", "outside")
    os.remove("outside")

# A descriptor on any other file will do.
assert audit_to("/dev/fd/3").returncode == 1
assert json.load(open("outside"))["corrections"]
