#!/usr/bin/env python3
"""Checks that a real lock of each kind protects its file, and that an audit never gets in its way."""
import fcntl, os, signal, struct, subprocess, sys

sys.dont_write_bytecode = True
from harness import *


def ofd_lock(file, kind):
    fcntl.fcntl(file, fcntl.F_OFD_SETLK, struct.pack("hhqqi4x", kind, os.SEEK_SET, 0, 0, 0))


# Each has the mode that its file is opened in, and a way to lock it.
kinds = {
    "flock": ("r", lambda file: fcntl.flock(file, fcntl.LOCK_EX)),
    "shared": ("r", lambda file: fcntl.flock(file, fcntl.LOCK_SH)),
    "posix": ("r", lambda file: fcntl.lockf(file, fcntl.LOCK_SH)),
    "range": ("r", lambda file: fcntl.lockf(file, fcntl.LOCK_SH, 1, 1000)),
    "ofd": ("r", lambda file: ofd_lock(file, fcntl.F_RDLCK)),
    "writer": ("r+", lambda file: fcntl.lockf(file, fcntl.LOCK_EX)),
}

dead = dead_number()
for name in *kinds, "job":
    program = expect_service(name)
    record(name, dead)

# The job's file is to be rewritten, and the others removed.
job = start(program)
audit("--plan", "plan.json")
inodes = {name: os.stat(f"run/{name}").st_ino for name in os.listdir("run")}

os.kill(job, signal.SIGKILL)
children[-1].wait()
spawn("flock", "-n", "run/job.pid", "sh", "-c", f"echo $$; exec '{program}' {LIFETIME}", stdout=subprocess.PIPE)
job = track(int(children[-1].stdout.readline()))
wait_for_exec(job, program)
held = []
for name, (mode, take) in kinds.items():
    held.append(open(f"run/{name}.pid", mode))
    take(held[-1])

findings = audit("--plan", "empty.json")
check(findings, "job", f"ambiguous: {dead} isn't running; it's locked; the service is {job}")
for name in kinds:
    check(findings, name, "ambiguous")
    assert "; it's locked" in findings[name], findings

assert pidaudit("repair", "run", "empty.json", code=0) == ""
assert pidaudit("repair", "run", "plan.json", code=1).count("skipped") == len(inodes)
assert {name: os.stat(f"run/{name}").st_ino for name in os.listdir("run")} == inodes
assert subprocess.run(["flock", "-n", "run/job.pid", "true"]).returncode == 1

for file in held:
    file.close()
findings = audit()
for name in kinds:
    check(findings, name, "stale")

# Services take and free their locks during audits, and none may be refused. That also shifts the
# lines of /proc/locks as it's read, which mustn't hide any of the locks that stay.
for index in range(400):
    record(f"held-{index}", dead)
    held.append(open(f"run/held-{index}.pid"))
    fcntl.flock(held[-1], fcntl.LOCK_EX)

busy = f"""
import fcntl, sys, time
file, deadline = open(sys.argv[1]), time.monotonic() + {LIFETIME}
while time.monotonic() < deadline:
    fcntl.flock(file, fcntl.LOCK_EX | fcntl.LOCK_NB)
    fcntl.flock(file, fcntl.LOCK_UN)
"""
for name in "flock", "shared":
    spawn(sys.executable, "-c", busy, f"run/{name}.pid")

for _ in range(40):
    findings = audit()
    for index in range(400):
        check(findings, f"held-{index}", "ambiguous")
assert [child.poll() for child in children[-2:]] == [None, None]
