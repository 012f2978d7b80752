#!/usr/bin/env python3
"""Checks the verdicts on real processes whose programs the audit may not read."""
import ctypes, os, sys

sys.dont_write_bytecode = True
from harness import *

# What this script runs has no CAP_SYS_PTRACE, so it can't inspect a process that isn't dumpable.
PR_CAPBSET_DROP, PR_SET_DUMPABLE, CAP_SYS_PTRACE = 24, 4, 19
ctypes.CDLL(None).prctl(PR_CAPBSET_DROP, CAP_SYS_PTRACE, 0, 0, 0)

hide = f"""
import ctypes, os, threading, time
with open("/proc/self/comm", "w") as name:
    name.write("main-loop")
ctypes.CDLL(None).prctl({PR_SET_DUMPABLE}, 0, 0, 0, 0)
"""

title = f"spamd-{os.getpid()}"
code = hide + f"print(flush=True); time.sleep({LIFETIME})"
spamd, output = start_python(expect_python("spamd", [title]), code, title=title)
output.readline()  # It's hidden once it has printed.
check(audit(), "spamd", f"ambiguous: no file; the service may be {spamd}")

dead = dead_number()
record("spamd", dead)
check(audit(), "spamd", f"ambiguous: {dead} isn't running; the service may be {spamd}")


def start_headless(name, then=""):
    """Starts a master that forks a worker, starts a thread and ends its main thread."""
    code = f"""
import ctypes, os, threading, time
worker = os.fork()
if not worker:
    time.sleep({LIFETIME})
    os._exit(0)
{then}
threading.Thread(target=time.sleep, args=({LIFETIME},)).start()
print(worker, flush=True)
ctypes.CDLL(None).pthread_exit(0)
"""
    master, output = start_python(expect_python(name), code, title="serving")
    worker = track(int(output.readline()))
    wait_for_main_thread_to_end(master)
    record(name, worker)
    return master, worker


master, worker = start_headless("pool")
check(audit(), "pool", f"misdirected: {worker} is a worker or a thread of the service; the service is {master}")
record("pool", master)
check(audit(), "pool", "live")

master, worker = start_headless("private", then=hide)
check(audit(), "private", f"ambiguous: {worker} fits, but may be a worker")
os.remove("run/private.pid")
check(audit(), "private", "ambiguous: no file")
