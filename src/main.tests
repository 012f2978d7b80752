// These run the real main on a simulated machine, whose /proc the test fills in.
import file_details
import json
import system
import server/scenarios { CommandResult, main_host, run_command, write_file }

// `start` is in ticks since the boot.
fn start_process(pid: Pid, program: Literal, start: Int = 0) {
  write_file(
    "/proc/{pid}/stat",
    "{pid} ({program}) S 1 {pid} {pid} 0 -1 0 0 0 0 0 0 0 0 0 20 0 1 0 {start} 0 0 0 1",
  )
  write_file("/proc/{pid}/cmdline", "{program}\0")
  main_host().run_function(() => {
    link = system.any_path("/proc/{pid}/exe")
    io.remove(link)
    file_details.make_symlink(system.any_path("/bin/{program}"), link)
  })
}

fn backdate(path: Path) {
  long_ago = system.FileTime.from_seconds(1000)
  main_host().run_function(() => file_details.set_times(path, long_ago, long_ago))
}

// Returns every file in the folder, as in "web.pid=10".
fn pid_file_texts() -> List<Text> {
  main_host().run_function(() => {
    io.list_names("run").map(name => "{name}={io.read_text("run/{name}").trim()}")
  })
}

// A machine with a file for each of the main verdicts.
fn with_machine(scene: fn()) {
  scenarios.run(main, autostart: false, () => {
    write_file("/proc/sys/kernel/random/boot_id", "first\n")
    names: List<Text> = ["web", "db", "cache", "mail", "queue", "cron"]
    for name in names + ["sh"] { write_file("/bin/{name}", "ELF") }
    listings = names.map(name => services.Listing { file: "{name}.pid", program: "/bin/{name}" })
    write_file("services.json", json.encode(listings))

    start_process(10, "web")
    start_process(20, "sh")
    start_process(30, "mail")
    start_process(40, "queue")
    for (name, pid) in [("web", 10), ("db", 99), ("cache", 20), ("mail", 10), ("old", 98)] {
      write_file("run/{name}.pid", "{pid}\n")
    }

    backdate("run/cache.pid")
    scene()
  })
}

test "an audit gives each file a verdict, and proposes corrections" with scenarios {
  with_machine(() => {
    expect run_command("audit run services.json") == CommandResult {
      exit_code: 1,
      stdout: """
        web.pid    live         10 is the service
        db.pid     stale        99 isn't running; the service wasn't found
        cache.pid  recycled     20 is another process, which started after the file was written; the service wasn't found
        mail.pid   misdirected  10 belongs to another service; the service is 30
        queue.pid  missing      no file; the service is 40
        cron.pid   stopped      no file; the service wasn't found
        old.pid    stale        98 isn't running; no service is listed for it

        Proposed corrections:
        db.pid     remove
        cache.pid  remove
        mail.pid   rewrite for 30
        queue.pid  create for 40

        """,
    }
  })
}

test "an audit that finds nothing wrong exits with 0" with scenarios {
  with_machine(() => {
    write_file("one/web.pid", "10")
    write_file("one.json", `[{"file": "web.pid", "program": "/bin/web"}]`)
    expect run_command("audit one one.json --tree 10")
      == CommandResult { stdout: "web.pid  live  10 is the service\n" }
  })
}

test "more slack lets an old file count" with scenarios {
  with_machine(() => {
    backdate("run/web.pid")
    expect run_command("audit run services.json").stdout.starts_with("web.pid    ambiguous")
    expect run_command("audit run services.json --clock-slack 900000h").stdout
      .starts_with("web.pid    live")
  })
}

test "a file's name can't forge a line of the report" with scenarios {
  with_machine(() => {
    write_file("odd/a\nweb.pid", "")
    write_file("none.json", "[]")
    expect run_command("audit odd none.json").stdout.lines().size == 1
  })
}

test "an audit saves its corrections as a plan, and changes no PID file" with scenarios {
  with_machine(() => {
    before = pid_file_texts()
    expect run_command("audit run services.json --tree 30 --plan plan").exit_code == 1
    expect pid_file_texts() == before

    saved = main_host().run_function(() => plan.load("plan"))
    expect saved.boot_id == "first" and saved.scope.roots == [30] and saved.scope.services.size == 6
    expect saved.corrections.map(one => (one.file, one.target?.pid else 0))
      == [("db.pid", 0), ("cache.pid", 0), ("mail.pid", 30)]
  })
}

fn expect_refusal(command: Str, words: Str) {
  outcome = run_command(command)
  expect outcome.exit_code == 2 and outcome.stdout == "" and outcome.stderr.contains(words)
}

test "an audit that can't run says why" with scenarios {
  with_machine(() => {
    expect_refusal("audit nowhere services.json", "no such file or folder")
    expect_refusal("audit run run/web.pid", "run/web.pid")
    expect_refusal("audit run services.json --tree 77", "process 77 isn't running")
    expect_refusal("audit run services.json --tree 0", "--tree")
    expect_refusal("audit run services.json --clock-slack=-1s", "--clock-slack")
    expect_refusal("audit run services.json --plan run/web.pid", "outside the folder")
    expect_refusal("audit run services.json --plan ./services.json", "is the services file")

    scenarios.remove_file("/proc/sys/kernel/random/boot_id")
    expect_refusal("audit run services.json", "/proc")
  })
}
