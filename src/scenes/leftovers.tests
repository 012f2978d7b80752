// Which unlisted files --remove-unlisted removes, and which stay.
import io
import json
import system
import server/scenarios { CommandResult, main_host, run_command, write_file }
import ../pid_files { Pid }
import ../plan
import ../proposals
import ./machine { backdate, edit_plan, files_in, lock, start_kernel_thread, start_process }
import ./setups { unlisted_audit, with_machine }

// The folder "all" has two stale files, of which only web.pid is listed.
fn with_leftovers(scene: fn()) {
  with_machine(() => {
    start_process(1, "sh")
    write_file("all.json", `[{"file": "web.pid", "program": "/opt/example/webd"}]`)
    for name in ["web", "old"] { write_file("all/{name}.pid", "4194304\n") }
    scene()
  })
}

test "leftovers are removed from every searched folder, after the services' files" with scenarios {
  with_leftovers(() => {
    for path in ["cache/c.pid", "db/v1/deep.pid", "notes.txt"] {
      write_file("all/{path}", "4194304\n")
    }

    write_file("all/blank.pid", "")
    write_file("all/init.pid", "1\n")
    write_file("all/junk.pid", "none\n")
    write_file("all/db/postmaster.pid", "4194304\n/data\n")
    expect run_command("audit all all.json --remove-unlisted --plan plan") == CommandResult {
      exit_code: 1,
      stdout: """
        web.pid            stale       4194304 isn't running; the service wasn't found
        blank.pid          stale       is empty; no service is listed for it
        cache/c.pid        stale       4194304 isn't running; no service is listed for it
        db/postmaster.pid  stale       4194304 isn't running; no service is listed for it
        init.pid           ambiguous   1 is running, but the number alone proves nothing; no service is listed for it
        junk.pid           unreadable  doesn't hold a process number; no service is listed for it
        old.pid            stale       4194304 isn't running; no service is listed for it

        Proposed corrections:
        web.pid      remove
        blank.pid    remove
        cache/c.pid  remove
        old.pid      remove

        """,
    }

    expect run_command("repair all plan") == CommandResult {
      stdout: """
        web.pid      remove  done
        blank.pid    remove  done
        cache/c.pid  remove  done
        old.pid      remove  done

        """,
    }

    expect run_command("audit all all.json --remove-unlisted") == CommandResult {
      exit_code: 1,
      stdout: """
        web.pid            stopped     no file; the service wasn't found
        db/postmaster.pid  stale       4194304 isn't running; no service is listed for it
        init.pid           ambiguous   1 is running, but the number alone proves nothing; no service is listed for it
        junk.pid           unreadable  doesn't hold a process number; no service is listed for it

        """,
    }

    // The folder that was emptied stays.
    expect main_host().run_function(() => io.list_names("all"))
      == ["cache", "db", "init.pid", "junk.pid", "notes.txt"]
  })
}

test "with no services, leftovers are removed unless a file aside is in the way" with scenarios {
  with_machine(() => {
    start_process(1, "sh")
    write_file("none.json", "[]")
    for name in ["a", "b"] { write_file("two/{name}.pid", "4194304\n") }
    write_file("two/.a.pid.pidaudit-aside", "1\n")
    expect run_command("audit two none.json --remove-unlisted --plan plan") == CommandResult {
      exit_code: 1,
      stdout: """
        a.pid  stale  4194304 isn't running; no service is listed for it
        b.pid  stale  4194304 isn't running; no service is listed for it

        Proposed corrections:
        a.pid  remove
        b.pid  remove

        """,
    }

    expect run_command("repair two plan") == CommandResult {
      exit_code: 1,
      stdout: """
        a.pid  remove  skipped: .a.pid.pidaudit-aside is in the way
        b.pid  remove  done

        Left aside, and may be a running service's. Move each back or delete it:
        .a.pid.pidaudit-aside

        """,
    }
  })
}

test "a file isn't a leftover if it has another ending, or is two folders down" with scenarios {
  with_machine(() => {
    write_file("none.json", "[]")
    for path in ["notes.txt", "a/b/deep.pid"] { write_file("one/{path}", "4194304\n") }
    expect run_command("audit one none.json --remove-unlisted") == CommandResult {}
  })
}

test "a leftover stays unless the audit was asked to remove it" with scenarios {
  with_leftovers(() => {
    expect run_command("audit all all.json --plan plan") == CommandResult {
      exit_code: 1,
      stdout: """
        web.pid  stale  4194304 isn't running; the service wasn't found
        old.pid  stale  4194304 isn't running; no service is listed for it

        Proposed corrections:
        web.pid  remove

        """,
    }

    expect run_command("repair all plan") == CommandResult { stdout: "web.pid  remove  done\n" }
    expect run_command("audit all all.json --remove-unlisted") == CommandResult {
      exit_code: 1,
      stdout: """
        web.pid  stopped  no file; the service wasn't found
        old.pid  stale    4194304 isn't running; no service is listed for it

        Proposed corrections:
        old.pid  remove

        """,
    }
  })
}

test "a leftover stays if its removal is deleted from the plan, or it came later" with scenarios {
  with_leftovers(() => {
    expect run_command(unlisted_audit).stdout.ends_with("old.pid  remove\n")
    edit_plan(saved => saved.corrections.retain(one => one.file != "old.pid"))
    write_file("all/new.pid", "99\n")
    expect run_command("repair all plan") == CommandResult { stdout: "web.pid  remove  done\n" }
    expect files_in("all") == ["new.pid=99", "old.pid=4194304"]
  })
}

test "a plan from before the option applies, and can't be made to remove a leftover"
    with scenarios {
  with_leftovers(() => {
    _ = run_command(unlisted_audit)
    saved = main_host().run_function(() => plan.load("plan"))
    write_file(
      "plan",
      """
        \{"boot_id": "first", "folder": \{"device": {saved.folder.device}, "inode": {saved.folder.inode}},
         "scope": \{"services": [\{"file": "web.pid", "program": "/opt/example/webd", "args": []}],
                   "roots": [], "clock_slack": 60000},
         "corrections": {json.encode(saved.corrections)}}
        """,
    )

    expect run_command("repair all plan").stdout == """
      web.pid  remove  done
      old.pid  remove  skipped: an audit no longer proposes this

      """
    expect files_in("all") == ["old.pid=4194304"]
  })
}

test "a plan can't be made to rewrite or create an unlisted file" with scenarios {
  with_leftovers(() => {
    _ = run_command(unlisted_audit)
    edit_plan(saved => {
      target = proposals.Target { pid: 10, start: 0 }
      saved.corrections = [
        proposals.Correction { ..saved.corrections[1], target },
        proposals.Correction { file: "new.pid", was: none, target },
      ]
    })

    expect run_command("repair all plan").stdout.count("no longer proposes") == 2
    expect files_in("all") == ["old.pid=4194304", "web.pid=4194304"]
  })
}

test "a leftover is skipped if it has been written or locked, or its number is in use again"
    with scenarios {
  with_leftovers(() => {
    _ = run_command(unlisted_audit)
    why = each(
      "the file has changed since the audit",
      "it's locked",
      "an audit no longer proposes this",
    )
    match why {
      "the file has changed since the audit" => write_file("all/old.pid", "77\n")
      "it's locked" => lock("all/old.pid")
      else => start_process(4194304, "sh")
    }

    before = scenarios.read_file("all/old.pid")
    outcome = run_command("repair all plan")
    expect outcome.exit_code == 1 and outcome.stdout.ends_with("old.pid  remove  skipped: {why}\n")
    expect scenarios.read_file("all/old.pid") == before
  })
}

test "a recycled leftover is removed, but not a file that names a service after a clock change"
    with scenarios {
  with_machine(() => {
    write_file("all.json", `[{"file": "mail.pid", "program": "/bin/mail"}]`)
    start_kernel_thread(5)
    for (name, pid) in [("job", 5), ("backup", 20), ("smtp", 30), ("queued", 40)] {
      write_file("all/{name}.pid", "{pid}\n")
      backdate(system.any_path("all/{name}.pid"))
    }

    usual = run_command("audit all all.json")
    expect usual.stdout.count("recycled") == 4
    expect run_command(unlisted_audit) == CommandResult {
      ..usual,
      stdout: usual.stdout + "\nProposed corrections:\njob.pid  remove\n",
    }

    expect run_command("repair all plan") == CommandResult { stdout: "job.pid  remove  done\n" }
    expect files_in("all") == ["backup.pid=20", "queued.pid=40", "smtp.pid=30"]
  })
}

test "a running unlisted service keeps its file, whatever that's called or dated" with scenarios {
  with_machine(() => {
    start_process(1, "sh")
    write_file("none.json", "[]")
    write_file("all/dovecot/dovecot.pid", "4194304\n")
    has_clock_jumped = each(false, true)
    for path in ["all/dovecot/master.pid", "all/httpd.pid"] {
      write_file(path, "1\n")
      if has_clock_jumped { backdate(system.any_path(path)) }
    }

    verdict = if has_clock_jumped { "recycled" } else { "ambiguous" }
    reason = if has_clock_jumped {
      "is another process, which started after the file was written"
    } else {
      "is running, but the number alone proves nothing"
    }

    expect run_command("audit all/dovecot none.json --remove-unlisted --plan plan")
      == CommandResult {
        exit_code: 1,
        stdout: """
          dovecot.pid  {"stale".pad_end(verdict.size)}  4194304 isn't running; no service is listed for it
          master.pid   {verdict}  1 {reason}; no service is listed for it

          Proposed corrections:
          dovecot.pid  remove

          """,
      }

    expect run_command("repair all/dovecot plan")
      == CommandResult { stdout: "dovecot.pid  remove  done\n" }
    expect run_command("audit all none.json --remove-unlisted --clock-slack 0s") == CommandResult {
      exit_code: 1,
      stdout: """
        dovecot/master.pid  {verdict}  1 {reason}; no service is listed for it
        httpd.pid           {verdict}  1 {reason}; no service is listed for it

        """,
    }
  })
}

// Saves a plan to remove a recycled httpd.pid that has this number, whatever an audit would offer.
fn plan_recycled_leftover(pid: Pid) {
  write_file("all.json", "[]")
  write_file("all/httpd.pid", "{pid}\n")
  backdate("all/httpd.pid")
  _ = run_command(unlisted_audit)
  edit_plan(saved => {
    was = pid_files.read_one(io.Folder.open_to_read("all"), "httpd.pid").fingerprint()
    saved.corrections = [proposals.Correction { file: "httpd.pid", was, target: none }]
  })
}

test "an older plan's removal of a running unlisted service's file is skipped" with scenarios {
  with_machine(() => {
    plan_recycled_leftover(10)
    expect run_command("repair all plan") == CommandResult {
      exit_code: 1,
      stdout: "httpd.pid  remove  skipped: an audit no longer proposes this\n",
    }

    expect files_in("all") == ["httpd.pid=10"]
  })
}

test "an older plan's killed repair leaves such a file aside, and the next one keeps it"
    with scenarios {
  with_machine(() => {
    plan_recycled_leftover(10)
    main_host().run_function(() => io.rename("all/httpd.pid", "all/.httpd.pid.pidaudit-aside"))
    outcome = run_command("repair all plan")
    expect files_in("all") == [".httpd.pid.pidaudit-aside=10"]
    expect outcome.exit_code == 1 and outcome.stdout.ends_with(":\n.httpd.pid.pidaudit-aside\n")
  })
}

test "a leftover that a killed repair left aside is deleted if its number is the kernel's"
    with scenarios {
  with_machine(() => {
    start_kernel_thread(5)
    plan_recycled_leftover(5)
    main_host().run_function(() => io.rename("all/httpd.pid", "all/.httpd.pid.pidaudit-aside"))
    _ = run_command("repair all plan")
    expect files_in("all").is_empty()
  })
}
