// What an audit makes of a file, even if the clock, a program or the processes have changed.
import io
import system
import server/scenarios { CommandResult, main_host, run_command, write_file }
import ../pid_files { Pid }
import ../procfs
import ./faults { fail_each_call, interrupt_each_step }
import ./machine { backdate, end_process, link_to, set_time, start_process }
import ./setups { with_machine }

test "more slack lets an old file count" with scenarios {
  with_machine(() => {
    backdate("run/web.pid")
    expect run_command("audit run services.json").stdout.starts_with("web.pid    ambiguous")
    expect run_command("audit run services.json --clock-slack 900000h").stdout
      .starts_with("web.pid    live")
  })
}

test "a file may be dated at either end of time" with scenarios {
  with_machine(() => {
    seconds = each(Int.min_value(), Int.max_value())
    set_time("run/web.pid", system.FileTime.from_seconds(seconds))
    expect run_command("audit run services.json").stdout
      .starts_with(if seconds < 0 { "web.pid    ambiguous" } else { "web.pid    live" })
  })
}

test "a stranger that started just after the file isn't said to have been running" with scenarios {
  with_machine(() => {
    write_file("one.json", `[{"file": "cron.pid", "program": "/bin/cron"}]`)
    write_file("one/cron.pid", "20\n")
    snapshot = main_host().run_function(() => procfs.read_snapshot([]))
    stranger = snapshot.running.get(20) else panic("the machine has a shell")
    set_time("one/cron.pid", system.FileTime.of(snapshot.start_time(stranger) - 45s))

    expect run_command("audit one one.json") == CommandResult {
      exit_code: 1,
      stdout: "cron.pid  misdirected  20 isn't the service, but may have been running when the file "
        + "was written; the service wasn't found\n",
    }
  })
}

test "a fork that outlives the recorded process only may be the service" with scenarios {
  with_machine(() => {
    write_file("one.json", `[{"file": "cron.pid", "program": "/bin/cron"}]`)
    write_file("one/cron.pid", "99\n")
    start_process(50, "cron", forked_in: each(98, 99))
    expect run_command("audit one one.json") == CommandResult {
      exit_code: 1,
      stdout: "cron.pid  ambiguous  99 has exited, and the fork that it left may be just a worker; "
        + "the service may be 50\n",
    }

    write_file("one/cron.pid", "20\n")
    backdate("one/cron.pid")
    expect run_command("audit one one.json").stdout
      == "cron.pid  ambiguous  20 is another process, which started after the file was written; "
        + "the service may be 50\n"
  })
}

test "one process isn't given to two services whose files are in different folders" with scenarios {
  with_machine(() => {
    write_file(
      "one.json",
      `[{"file": "a/x.pid", "program": "/bin/web"}, {"file": "b/x.pid", "program": "/bin/web"}]`,
    )

    text = each("10\n", "99\n")
    for name in ["a", "b"] { write_file("one/{name}/x.pid", text) }
    report = run_command("audit one one.json").stdout
    expect report.count("ambiguous") == 2 and report.lines().size == 2
  })
}

test "an unlisted file in a subfolder gets a verdict, and keeps its process from a service"
    with scenarios {
  with_machine(() => {
    write_file("one.json", `[{"file": "mail.pid", "program": "/bin/mail"}]`)
    for path in ["b.pid", "a/x.pid", "a/notes", "a/deep/x.pid"] { write_file("one/{path}", "99\n") }
    write_file("one/c/x.pid", "30\n")
    expect run_command("audit one one.json") == CommandResult {
      exit_code: 1,
      stdout: """
        mail.pid  ambiguous  no file; the service may be 30, which c/x.pid names
        a/x.pid   stale      99 isn't running; no service is listed for it
        b.pid     stale      99 isn't running; no service is listed for it
        c/x.pid   ambiguous  30 is running, but the number alone proves nothing; no service is listed for it

        """,
    }
  })
}

test "the report gives the first unlisted file that names a service's one candidate"
    with scenarios {
  with_machine(() => {
    write_file("one.json", `[{"file": "web.pid", "program": "/bin/web"}]`)
    for name in ["older", "old"] { write_file("one/{name}.pid", "10\n") }
    expect run_command("audit one one.json").stdout.lines()[0]
      == "web.pid    ambiguous  no file; the service may be 10, which old.pid names"

    write_file("one/web.pid", "10\n")
    backdate("one/web.pid")
    expect run_command("audit one one.json").stdout.lines()[0]
      == "web.pid    ambiguous  10 fits, but started after the file was written, unless the clock "
        + "was changed; the service may be 10, which old.pid names"
  })
}

test "a service that starts during an audit isn't taken for stale" with scenarios {
  with_machine(() => {
    write_file("one/keep", "")
    write_file("one.json", `[{"file": "cron.pid", "program": "/bin/cron"}]`)

    var verdicts = List<Text>()
    interrupt_each_step(
      "audit one one.json",
      prepare: () => {
        end_process(50)
        scenarios.remove_file("one/cron.pid")
      },
      act: () => {
        start_process(50, "cron")
        write_file("one/cron.pid", "50\n")
      },
      check: trial => {
        verdicts.push(trial.outcome.stdout.words().get(1) else panic("there's no verdict"))
      },
    )

    // It starts before its file is read, before the processes are listed, or after both.
    verdicts.dedup()
    expect verdicts == ["live", "missing", "stopped"]
  })
}

test "a number that changes hands during an audit isn't taken for live" with scenarios {
  with_machine(() => {
    write_file("one/cron.pid", "50\n")
    write_file("one.json", `[{"file": "cron.pid", "program": "/bin/cron"}]`)

    // The first has the right time and the second the right program, but neither has both.
    interrupt_each_step(
      "audit one one.json",
      prepare: () => start_process(50, "sh"),
      act: () => start_process(50, "cron", start: 1 << 40),
      check: trial => {
        expect trial.outcome.exit_code == 1 and not trial.outcome.stdout.contains("live")
      },
    )
  })
}

test "whichever call fails in an audit, a running service's file gets no correction"
    with scenarios {
  with_machine(() => {
    write_file("one/web.pid", "10\n")
    write_file("one.json", `[{"file": "web.pid", "program": "/bin/web"}]`)

    fail_each_call(
      :any_kind,
      prepare: () => {},
      command: () => run_command("audit one one.json"),
      check: trial => { expect not trial.outcome.stdout.contains("Proposed") },
    )
  })
}

// Starts an interpreter that has set its name and its command line to "spamd".
fn start_spamd(pid: Pid, interpreter: Literal) {
  start_process(pid, "spamd")
  link_to("/bin/{interpreter}", "/proc/{pid}/exe")
}

// Process 50 is spamd, which is listed by a link to its interpreter, and has a live file.
fn with_spamd(scene: fn()) {
  with_machine(() => {
    for name in ["perl1", "perl2"] { write_file("/bin/{name}", "ELF") }
    link_to("perl1", "/bin/perl")
    write_file("one.json", `[{"file": "spamd.pid", "program": "/bin/perl", "args": ["spamd"]}]`)
    start_spamd(50, "perl1")
    write_file("one/spamd.pid", "50\n")
    expect run_command("audit one one.json")
      == CommandResult { stdout: "spamd.pid  live  50 is the service\n" }
    scene()
  })
}

test "a service that has set its title keeps its file after an upgrade" with scenarios {
  with_spamd(() => {
    link_to("perl2", "/bin/perl")
    if each(false, true) { backdate("one/spamd.pid") }
    has_second_copy = each(false, true)
    if has_second_copy { start_spamd(51, "perl2") }

    expect run_command("audit one one.json") == CommandResult {
      exit_code: 1,
      stdout: "spamd.pid  ambiguous  50 has the service's arguments, but runs another program, "
        + "which may be an older version; the service "
        + if has_second_copy { "is 51\n" } else { "wasn't found\n" },
    }
  })
}

test "a service that has set its title may be running, though its program can't be read"
    with scenarios {
  with_spamd(() => {
    main_host().run_function(() => io.remove("/proc/50/exe"))
    scenarios.remove_file("one/spamd.pid")
    expect run_command("audit one one.json") == CommandResult {
      exit_code: 1,
      stdout: "spamd.pid  ambiguous  no file; the service may be 50\n",
    }

    write_file("one/spamd.pid", "99\n")
    expect run_command("audit one one.json") == CommandResult {
      exit_code: 1,
      stdout: "spamd.pid  ambiguous  99 isn't running; the service may be 50\n",
    }
  })
}

test "a service is still stopped if no process has its arguments" with scenarios {
  with_spamd(() => {
    main_host().run_function(() => io.remove("/proc/50/exe"))
    write_file(
      "one.json",
      `[{"file": "spamd.pid", "program": "/opt/example/interpreter", "args": ["example-spamd"]}]`,
    )

    write_file("one/spamd.pid", "4194304\n")
    expect run_command("audit one one.json --plan plan") == CommandResult {
      exit_code: 1,
      stdout: """
        spamd.pid  stale  4194304 isn't running; the service wasn't found

        Proposed corrections:
        spamd.pid  remove

        """,
    }

    expect run_command("repair one plan") == CommandResult { stdout: "spamd.pid  remove  done\n" }
    expect run_command("audit one one.json")
      == CommandResult { stdout: "spamd.pid  stopped  no file; the service wasn't found\n" }
  })
}
