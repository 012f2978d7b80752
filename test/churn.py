#!/usr/bin/env python3
"""Processes that come and go while /proc is being read mustn't upset an audit."""
import sys

sys.dont_write_bytecode = True
from harness import *

record("steady", start(expect_service("steady")))
for _ in range(2):
    spawn("sh", "-c", "i=0; while [ $i -lt 20000 ]; do env true; i=$((i + 1)); done")

for _ in range(200):
    check(audit(code=0), "steady", "live")
