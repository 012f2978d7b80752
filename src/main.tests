// These run the real main on a simulated machine, whose /proc the test fills in. They cover each
// command as a whole. The scenes about one subject, and the helpers, are in scenes/.
import server/scenarios { CommandResult, run_command, write_file }
import ./scenes/machine { expect_refusal, files_in, start_process }
import ./scenes/setups { with_machine, with_plan, with_stale_file }

// Runs the scene on an empty machine, whose commands are this program's.
pub fn with_main(scene: fn()) { scenarios.run(main, autostart: false, scene) }

test "an audit gives each file a verdict, and proposes corrections" with scenarios {
  with_machine(() => {
    expect run_command("audit run services.json") == CommandResult {
      exit_code: 1,
      stdout: """
        web.pid    live         10 is the service
        db.pid     stale        99 isn't running; the service wasn't found
        cache.pid  recycled     20 is another process, which started after the file was written; the service wasn't found
        mail.pid   misdirected  10 belongs to another service; the service is 30
        queue.pid  missing      no file; the service is 40
        cron.pid   stopped      no file; the service wasn't found
        old.pid    stale        98 isn't running; no service is listed for it

        Proposed corrections:
        db.pid     remove
        cache.pid  remove
        mail.pid   rewrite for 30
        queue.pid  create for 40

        """,
    }
  })
}

test "an audit that finds nothing wrong exits with 0" with scenarios {
  with_machine(() => {
    write_file("one/web.pid", "10")
    write_file("one.json", `[{"file": "web.pid", "program": "/bin/web"}]`)
    expect run_command("audit one one.json --tree 10")
      == CommandResult { stdout: "web.pid  live  10 is the service\n" }
  })
}

test "a file's name can't forge a line of the report" with scenarios {
  with_machine(() => {
    write_file("odd/a\nweb.pid", "")
    write_file("none.json", "[]")
    expect run_command("audit odd none.json").stdout.lines().size == 1

    // Nor can it where another file's reason gives it.
    write_file("odd/a\nweb.pid", "10\n")
    write_file("one.json", `[{"file": "web.pid", "program": "/bin/web"}]`)
    lines = run_command("audit odd one.json").stdout.lines()
    expect lines.size == 2 and lines[0].ends_with("web.pid names")
  })
}

test "an audit that can't run says why" with scenarios {
  with_machine(() => {
    expect_refusal("audit nowhere services.json", "no such file or folder")
    expect_refusal("audit run run/web.pid", "run/web.pid")
    expect_refusal("audit run services.json --tree 77", "process 77 isn't running")
    expect_refusal("audit run services.json --tree 0", "--tree")
    expect_refusal("audit run services.json --clock-slack=-1s", "--clock-slack")
    expect_refusal("audit run services.json --plan run/web.pid", "outside the folder")
    expect_refusal("audit run services.json --plan ./services.json", "is the services file")

    scenarios.remove_file("/proc/sys/kernel/random/boot_id")
    expect_refusal("audit run services.json", "/proc")
  })
}

test "a path that leaves the folder is refused, as is an unknown user" with scenarios {
  with_machine(() => {
    write_file("/etc/passwd", "root:x:0:0:root:/root:/bin/sh\n")
    write_file("one.json", `[{"file": "web/../../web.pid", "program": "/opt/example/webd"}]`)
    expect_refusal("audit run one.json", "file")
    write_file(
      "one.json",
      `[{"file": "web.pid", "program": "/opt/example/webd", "user": "nosuchuser"}]`,
    )
    expect_refusal("audit run one.json", "nosuchuser")
  })
}

test "a file that's listed twice is refused, as is a tree that has no process" with scenarios {
  with_machine(() => {
    web = `{"file": "web.pid", "program": "/opt/example/webd"}`
    write_file("one/web.pid", "4194304\n")
    write_file("one.json", "[{web}, " + `{"file": "web.pid", "program": "/opt/example/dbd"}]`)
    expect_refusal("audit one one.json", "twice")

    write_file("one.json", "[{web}]")
    expect_refusal("audit one one.json --tree 4194304", "4194304")
  })
}

test "a repair applies the plan, and leaves the other files" with scenarios {
  with_plan(() => {
    expect run_command("repair run plan") == CommandResult {
      stdout: """
        db.pid     remove          done
        cache.pid  remove          done
        mail.pid   rewrite for 30  done
        queue.pid  create for 40   done

        """,
    }

    expect files_in("run") == ["mail.pid=30", "old.pid=98", "queue.pid=40", "web.pid=10"]
    expect not run_command("audit run services.json").stdout.contains("Proposed")
  })
}

test "once its stale file is removed, a service is stopped" with scenarios {
  with_stale_file(() => {
    expect_refusal("audit one one.json --plan one/web.pid", "outside")
    expect run_command("repair one plan") == CommandResult { stdout: "web.pid  remove  done\n" }
    expect run_command("audit one one.json")
      == CommandResult { stdout: "web.pid  stopped  no file; the service wasn't found\n" }
  })
}

test "numbers are read from files of any name, and a plan is applied once, to its own folder"
    with scenarios {
  with_machine(() => {
    start_process(1, "sh")
    write_file(
      "all.json",
      `[{"file": "web.pid", "program": "/opt/example/webd"},`
        + `{"file": "db/postmaster.pid", "program": "/opt/example/dbd"},`
        + `{"file": "mail.lock", "program": "/opt/example/maild"},`
        + `{"file": "zero.pid", "program": "/opt/example/zerod"}]`,
    )

    write_file("all/web.pid", " 04194304 \r\n\n")
    write_file("all/db/postmaster.pid", "4194304\n/data\n")
    write_file("all/mail.lock", "\n")
    write_file("all/zero.pid", "0\n")
    write_file("all/big.pid", "4194305\n")
    write_file("all/pair.pid", "4194304 7\n")
    expect run_command("audit all all.json --plan plan") == CommandResult {
      exit_code: 1,
      stdout: """
        web.pid            stale       4194304 isn't running; the service wasn't found
        db/postmaster.pid  stale       4194304 isn't running; the service wasn't found
        mail.lock          stale       is empty; the service wasn't found
        zero.pid           unreadable  doesn't hold a process number; the service wasn't found
        big.pid            unreadable  doesn't hold a process number; no service is listed for it
        pair.pid           unreadable  doesn't hold a process number; no service is listed for it

        Proposed corrections:
        web.pid            remove
        db/postmaster.pid  remove
        mail.lock          remove

        """,
    }

    write_file("other/notes.txt", "x\n")
    expect_refusal("repair other plan", "another")

    write_file("all/web.pid", "1\n")
    write_file("all/.old.pid.pidaudit-aside", "4194304\n")
    expect run_command("repair all plan") == CommandResult {
      exit_code: 1,
      stdout: """
        web.pid            remove  skipped: the file has changed since the audit
        db/postmaster.pid  remove  done
        mail.lock          remove  done

        """,
    }

    expect scenarios.read_file("all/web.pid") == "1\n"
    expect scenarios.read_file("all/.old.pid.pidaudit-aside") is none
    expect run_command("repair all plan") == CommandResult {
      exit_code: 1,
      stdout: """
        web.pid            remove  skipped: the file has changed since the audit
        db/postmaster.pid  remove  skipped: the file has changed since the audit
        mail.lock          remove  skipped: the file has changed since the audit

        """,
    }

    expect_refusal("repair all all.json", "plan")
  })
}
