#!/usr/bin/env python3
"""Clears out unlisted files, among real processes and locks. Pass a count to try more."""
import fcntl, os, sys, threading, time

sys.dont_write_bytecode = True
from harness import *

count = int(sys.argv[1]) if len(sys.argv) > 1 else 2000
dead = dead_number()
listed = start(expect_service("web"))
record("web", listed)

# These look recycled, as they would once the clock was set forward.
record("second", listed, age=3600)
record("sleepy", start("sleep"), age=3600)
record("httpd", start("sleep"), age=3600)

for name in "locked", "open":
    record(name, dead)
locked = open("run/locked.pid")
fcntl.flock(locked, fcntl.LOCK_EX)
writer = open("run/open.pid", "a")
os.symlink("gone.pid", "run/link.pid")
os.mkdir("run/jobs")
staying = sorted(os.listdir("run"))

record("gone", dead)
thread = threading.Thread(target=time.sleep, args=(int(LIFETIME),), daemon=True)
thread.start()
record("reused", thread.native_id, age=3600)
for name in "line\nbreak", os.fsdecode(b"\xff"), "back\\slash", "":
    record(name, dead)
for index in range(count):
    record(f"jobs/{index}", dead)

usual = audit()
for name in "second", "sleepy", "httpd", "reused":
    check(usual, name, "recycled")

began = time.monotonic()
assert audit("--remove-unlisted", "--plan", "plan.json") == usual
audited = time.monotonic()
assert pidaudit("repair", "run", "plan.json", code=0).count("remove  done\n") == count + 6
print(f"audit {audited - began:.2f} s, repair {time.monotonic() - audited:.2f} s")

assert sorted(os.listdir("run")) == staying and os.listdir("run/jobs") == []

# A name may be too long to be moved aside. Then the file stays, and the repair says so.
record("x" * 250, dead)
audit("--remove-unlisted", "--plan", "plan.json")
assert "remove  failed: " in pidaudit("repair", "run", "plan.json", code=1)
assert sorted(os.listdir("run")) == staying + ["x" * 250 + ".pid"]
