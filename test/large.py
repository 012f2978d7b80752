#!/usr/bin/env python3
"""Audits and repairs far more services than a machine usually has. Pass a count to try more."""
import os, resource, sys, time

sys.dont_write_bytecode = True
from harness import *

count = int(sys.argv[1]) if len(sys.argv) > 1 else 500
resource.setrlimit(resource.RLIMIT_NOFILE, (resource.getrlimit(resource.RLIMIT_NOFILE)[1],) * 2)

# They share a program, so that each service has to be compared with each process's arguments.
program = install("many")
pids = []
for index in range(count):
    argument = f"{LIFETIME}.{index}"
    expect_service(str(index), program, [argument])
    pids.append(spawn(program, argument))

# Each file names its neighbor's process, and there are many files that nobody lists.
dead = dead_number()
for index in range(count):
    record(index, pids[index - 1])
for index in range(count * 10):
    record(f"unlisted-{index}", dead)

began = time.monotonic()
findings = audit("--plan", "plan.json")
audited = time.monotonic()
pidaudit("repair", "run", "plan.json", code=0)
print(f"audit {audited - began:.2f} s, repair {time.monotonic() - audited:.2f} s")

assert len(findings) == count * 11
repaired = audit()
for index, pid in enumerate(pids):
    check(findings, str(index), "misdirected")
    check(repaired, str(index), f"live: {pid} ")
