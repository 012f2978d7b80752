#!/usr/bin/env python3
"""Repairs the records of real processes, some of which change after the audit."""
import os, signal, stat, subprocess, sys

sys.dont_write_bytecode = True
from harness import *


def contents():
    return {name.removesuffix(".pid"): int(open(f"run/{name}").read()) for name in os.listdir("run")}


running = {name: start(expect_service(name)) for name in ("live", "moved", "lost", "died", "edited")}
expect_service("stale")
dead = dead_number()
record("live", running["live"])
for name in "moved", "died", "edited", "stale":
    record(name, dead)
os.chmod("run/moved.pid", 0o440)

before = contents()
audit("--plan", "plan.json")

# A plan may be saved through a link, but not through one that leads into the folder.
os.symlink("copy.json", "outward")
audit("--plan", "outward")
assert os.path.isfile("copy.json")
for name in "live", "lost":
    os.symlink(f"run/{name}.pid", f"to-{name}")
    command = [os.environ["PROGRAM"], "audit", "run", "services.json", "--plan", f"to-{name}"]
    refusal = subprocess.run(command, capture_output=True, text=True)
    assert refusal.returncode == 2 and "outside the folder" in refusal.stderr, refusal
assert contents() == before

# The edit keeps the file's size, and puts its time back.
times = os.stat("run/edited.pid")
record("edited", dead ^ 1)
os.utime("run/edited.pid", ns=(times.st_atime_ns, times.st_mtime_ns))
os.kill(running["died"], signal.SIGKILL)
os.waitid(os.P_PID, running["died"], os.WEXITED | os.WNOWAIT)

os.umask(0o022)
lines = [" ".join(line.split()) for line in pidaudit("repair", "run", "plan.json", code=1).splitlines()]
assert lines == [
    f"moved.pid rewrite for {running['moved']} done",
    f"lost.pid create for {running['lost']} done",
    f"died.pid rewrite for {running['died']} skipped: an audit no longer proposes this",
    f"edited.pid rewrite for {running['edited']} skipped: the file has changed since the audit",
    "stale.pid remove done",
], lines
assert contents() == {**running, "died": dead, "edited": dead ^ 1}
assert stat.S_IMODE(os.stat("run/moved.pid").st_mode) == 0o440
assert stat.S_IMODE(os.stat("run/lost.pid").st_mode) == 0o644

# A second round deals with what was skipped.
record("edited", dead)
audit("--plan", "plan.json")
pidaudit("repair", "run", "plan.json", code=0)
audit(code=0)
del running["died"]
assert contents() == running


# A repair that has changed a file did run, even if the disk is too full for its report.
def repair_unreported(stderr=subprocess.STDOUT):
    with open("/dev/full", "w") as full:
        command = [os.environ["PROGRAM"], "repair", "run", "plan.json"]
        return subprocess.run(command, stdout=full, stderr=stderr, text=True)


record("stale", dead)
audit("--plan", "plan.json")
lost = repair_unreported(stderr=subprocess.PIPE)
assert lost.returncode == 1 and "the report is lost" in lost.stderr, lost
assert contents() == running
assert repair_unreported().returncode == 2

record("stale", dead)
audit("--plan", "plan.json")
assert repair_unreported().returncode == 1
