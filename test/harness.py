"""Helpers for the scripts, which run the built program against real processes."""
import atexit, json, os, shutil, signal, subprocess, sys, time

# A process that a script fails to end goes away by itself after this many seconds.
LIFETIME = "120"

os.mkdir("run")
os.mkdir("bin")
services = []
started = []


@atexit.register
def end_processes():
    for handle in started:
        try:
            signal.pidfd_send_signal(handle, signal.SIGKILL)
        except ProcessLookupError:
            pass


def track(pid):
    started.append(os.pidfd_open(pid))
    return pid


def install(name, original="sleep"):
    """Copies a program, under a name that no other process on the machine has."""
    path = os.path.abspath(f"bin/{os.getpid()}{name}")
    shutil.copy(shutil.which(original), path)
    return path


def expect_service(name, program=None, args=()):
    program = program or install(name)
    services.append({"file": f"{name}.pid", "program": program, "args": list(args)})
    return program


children = []


def spawn(*command, **options):
    """The child is kept, so that it stays a zombie until the script reaps it."""
    children.append(subprocess.Popen(command, **options))
    return track(children[-1].pid)


def start(program):
    return spawn(program, LIFETIME)


def expect_python(name, args=()):
    """Lists a service with its own copy of the interpreter, and returns that copy.

    Any other Python has no arguments while it exits, and so could be a service that shared it.
    """
    return expect_service(name, install(name, sys.executable), args)


def start_python(interpreter, code, *args, title=None):
    """Returns the process's number and its output. `title` is its command line's first word."""
    environment = {**os.environ, "PYTHONHOME": sys.base_prefix}
    command = title or interpreter, "-c", code, *args
    pid = spawn(*command, executable=interpreter, stdout=subprocess.PIPE, env=environment)
    return pid, children[-1].stdout


def wait_until(condition):
    deadline = time.monotonic() + 30
    while not condition():
        assert time.monotonic() < deadline, "waited too long"
        time.sleep(0.01)


def wait_for_exec(pid, program):
    wait_until(lambda: open(f"/proc/{pid}/cmdline").read().startswith(program))


def wait_for_main_thread_to_end(pid):
    wait_until(lambda: ") Z " in open(f"/proc/{pid}/stat").read())


def dead_number():
    child = subprocess.Popen(["true"])
    child.wait()
    return child.pid


def record(name, pid, age=0):
    path = f"run/{name}.pid"
    with open(path, "w") as file:
        file.write(f"{pid}\n")
    if age:
        os.utime(path, (time.time() - age,) * 2)


def pidaudit(*args, code):
    result = subprocess.run([os.environ["PROGRAM"], *args], capture_output=True, text=True)
    assert (result.returncode, result.stderr) == (code, ""), result
    return result.stdout


def audit(*options, code=1):
    """Returns each file's verdict and reason."""
    with open("services.json", "w") as file:
        json.dump(services, file)
    table = pidaudit("audit", "run", "services.json", *options, code=code).split("\n\n")[0]
    rows = (line.split(None, 2) for line in table.splitlines())
    return {name.removesuffix(".pid"): f"{verdict}: {reason}" for name, verdict, reason in rows}


def check(findings, name, beginning):
    assert findings[name].startswith(beginning), f"{name}: expected {beginning!r}, got {findings[name]!r}"
