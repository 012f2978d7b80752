#!/usr/bin/env python3
"""Audits and repairs services in their own folders, while one of those is swapped for a link."""
import ctypes, os, pathlib, pwd, subprocess, sys, threading

sys.dont_write_bytecode = True
from harness import *

me = os.geteuid()
dead = dead_number()


def expect_in_folder(name, user):
    os.makedirs(os.path.dirname(f"run/{name}"), exist_ok=True)
    program = expect_service(name, install(os.path.basename(name)))
    services[-1]["user"] = user
    return program


# Every process here is our own, so it's another user's only to a service that lists someone else.
mine = start(expect_in_folder("a/b/mine", pwd.getpwuid(me).pw_name))
theirs = start(expect_in_folder("c/theirs", me + 1))
record("c/theirs", theirs)
if me == 0:
    os.chown("run/a/b", 0, 70)

findings = audit("--plan", "plan.json")
check(findings, "a/b/mine", f"missing: no file; the service is {mine}")
check(findings, "c/theirs", f"ambiguous: {theirs} fits in all but its user; its real user is {os.getuid()}")
pidaudit("repair", "run", "plan.json", code=0)
check(audit(), "a/b/mine", f"live: {mine} ")
assert os.listdir("run/a/b") == ["mine.pid"]
assert me != 0 or os.stat("run/a/b/mine.pid").st_gid == 70

# Each kind of correction is due in one folder, and "outside" has the very same files.
services.clear()
for name in "created", "rewritten":
    start(expect_in_folder(f"swapped/{name}", me))
expect_in_folder("swapped/removed", me)
os.mkdir("outside")
os.symlink("../outside", "run/link")


def outside():
    return {path: (path.stat().st_ino, path.read_text()) for path in pathlib.Path("outside").iterdir()}


def swap_until(done):
    here, exchange, rename = -100, 2, ctypes.CDLL(None).renameat2  # AT_FDCWD and RENAME_EXCHANGE
    while not done.is_set():
        for pause in 0.0001, 0.0005:
            assert rename(here, b"run/swapped", here, b"run/link", exchange) == 0
            time.sleep(pause)


for _ in range(60):
    for folder in "run/swapped", "outside":
        for path in pathlib.Path(folder).iterdir():
            path.unlink()
    for name in "rewritten", "removed":
        record(f"swapped/{name}", dead)
        os.link(f"run/swapped/{name}.pid", f"outside/{name}.pid")
    audit("--plan", "plan.json")
    before = outside()

    done = threading.Event()
    swapper = threading.Thread(target=swap_until, args=(done,))
    swapper.start()
    result = subprocess.run([os.environ["PROGRAM"], "repair", "run", "plan.json"], capture_output=True)
    done.set()
    swapper.join()
    assert result.returncode in (0, 1) and outside() == before, result
