#!/usr/bin/env python3
"""Checks the verdicts on what only a real kernel can show."""
import os, signal, subprocess, sys

sys.dont_write_bytecode = True
from harness import *

expected = {}


def case(name, pid, beginning, age=0):
    record(name, pid, age)
    expected[name] = beginning


def launch(script, **options):
    """Runs a shell that prints the number of a process that it starts. Returns both numbers."""
    shell = spawn("sh", "-c", script, stdout=subprocess.PIPE, **options)
    return shell, track(int(children[-1].stdout.readline()))


live = start(expect_service("live"))
case("live", live, "live")

for name in "stale", "recycled", "stranger", "open":
    expect_service(name)
stranger = start(install("other"))
case("stale", dead_number(), "stale")
case("recycled", stranger, "recycled", age=3600)
case("stranger", stranger, "misdirected")

zombie = spawn(expect_service("zombie"), "0")
os.waitid(os.P_PID, zombie, os.WEXITED | os.WNOWAIT)
case("zombie", zombie, "stale")

case("open", dead_number(), "ambiguous")
held_open = open("run/open.pid", "a")

case("forward", start(expect_service("forward")), "ambiguous", age=3600)
case("back", start(expect_service("back")), "live", age=-3600)

program = expect_service("upgraded")
case("upgraded", start(program), "live")
os.remove(program)
install("upgraded")

# These programs are deleted too, and are listed as a link, and through a linked folder.
program, link = install("webd-1.2"), os.path.abspath("bin/webd")
os.symlink(os.path.basename(program), link)
case("linked", start(expect_service("linked", link)), "live")
os.remove(program)

program = install("food")
os.symlink("bin", "sbin")
link = os.path.abspath(f"sbin/{os.path.basename(program)}")
case("merged", start(expect_service("merged", link)), "live")
os.remove(program)

program = expect_service("moved")
case("moved", start(program), "ambiguous")
os.rename(program, program + ".old")
install("moved")

# This has its own title, so only its arguments are left to go by after an upgrade.
title = f"repointed-{os.getpid()}"
program, link = install("v1"), os.path.abspath("bin/current")
os.symlink(program, link)
expect_service("repointed", link, [title])
repointed = spawn(title, LIFETIME, executable=program)
os.remove(link)
os.symlink(install("v2"), link)
os.remove(program)
case("repointed", repointed, f"ambiguous: {repointed} has the service's arguments", age=3600)

# One executable has two names, and runs only under the one that isn't listed.
program = install("box")
for name in "crond", "ash":
    os.symlink(program, f"bin/{name}")
expect_service("applet", os.path.abspath("bin/crond"))
applet, dead = start("bin/ash"), dead_number()
case("applet", dead, f"ambiguous: {dead} isn't running; the service may be {applet}")

program = expect_service("wrapped")
shell, child = launch(f"'{program}' {LIFETIME} & echo $!; wait")
wait_for_exec(child, program)
case("wrapped", shell, f"misdirected: {shell} is the service's launcher; the service is {child}")

program = expect_service("orphan")
launcher, orphan = launch(f"'{program}' {LIFETIME} & echo $!", start_new_session=True)
children[-1].wait()
wait_for_exec(orphan, program)
case("orphan", launcher, f"misdirected: {launcher} was the service's launcher")

# A service with a forked worker and a thread, known by its interpreter and an argument.
token = f"pool-{os.getpid()}"
pool = f"""
import os, threading, time
worker = os.fork()
if worker:
    thread = threading.Thread(target=time.sleep, args=({LIFETIME},))
    thread.start()
    print(worker, thread.native_id, flush=True)
time.sleep({LIFETIME})
"""
leader, output = start_python(expect_python("pool", [token]), pool, token)
worker, thread = map(int, output.readline().split())
track(worker)
case("pool", leader, "live")

# A daemon that detaches by fork, setsid and fork, and whose master dies after forking one worker.
crashed = f"""
import os, time
if os.fork():
    os.wait()
    os._exit(0)
os.setsid()
if os.fork():
    os._exit(0)
worker = os.fork()
if worker:
    print(os.getpid(), worker, flush=True)
time.sleep({LIFETIME})
"""
_, output = start_python(expect_python("crashed"), crashed)
master, survivor = map(int, output.readline().split())
children[-1].wait()
track(survivor)
track(master)
os.kill(master, signal.SIGKILL)
wait_until(lambda: f"PPid:\t{master}\n" not in open(f"/proc/{survivor}/status").read())
case("crashed", master, f"ambiguous: {master} has exited, and the fork that it left may be just a worker")

# This one has ended its main thread and renamed itself, and seems newer than its file.
headless = f"""
import ctypes, threading, time
threading.Thread(target=time.sleep, args=({LIFETIME},)).start()
with open("/proc/self/comm", "w") as name:
    name.write("main-loop")
ctypes.CDLL(None).pthread_exit(0)
"""
renamed, _ = start_python(expect_python("headless"), headless)
wait_for_main_thread_to_end(renamed)
case("headless", renamed, "ambiguous", age=3600)

# In a pipeline, $! is the last command's number, and that starts along with the service.
program = expect_service("piped")
_, piped = launch(f"""sh -c 'echo $$; exec "{program}" {LIFETIME}' | cat & echo $! > run/piped.pid; wait""")
wait_for_exec(piped, program)
wait_until(lambda: os.path.exists("run/piped.pid") and os.path.getsize("run/piped.pid"))
logger = int(open("run/piped.pid").read())
case("piped", logger, f"misdirected: {logger} isn't the service, but may have been running when the file was written; the service is {piped}")

# A start script has written its own number, and has yet to exec a new copy.
old_copy = start(expect_service("restarted"))
time.sleep(2.1)
script = spawn("sh", "-c", "read line", stdin=subprocess.PIPE)
case("restarted", script, f"ambiguous: {script} isn't the service, but started after it")

os.mkfifo("run/pipe.pid")
os.symlink("live.pid", "run/link.pid")
expected.update(pipe="unreadable", link="unreadable")

findings = audit()
assert findings.keys() == expected.keys(), findings
for name, beginning in expected.items():
    check(findings, name, beginning)

for number in worker, thread:
    record("pool", number)
    check(audit(), "pool", f"misdirected: {number} is a worker or a thread of the service; the service is {leader}")

# The launcher has exited, and still names a tree.
findings = audit("--tree", str(launcher))
check(findings, "orphan", expected["orphan"])
check(audit("--tree", str(shell)), "live", f"ambiguous: {live} fits, but is outside")
