// What a repair does with the files that an earlier one left aside.
import server/scenarios { CommandResult, run_command, write_file }
import ./machine { end_process, files_in, lock, set_mode, start_process }
import ./setups { with_machine, with_plan, with_stale_file }

test "a repair clears what a killed one left aside" with scenarios {
  with_plan(() => {
    write_file("run/.mail.pid.pidaudit-aside", "30\n")
    write_file("run/.mail.pid.pidaudit-undo", "30\n")
    expect run_command("repair run plan").exit_code == 0
    expect files_in("run") == ["mail.pid=30", "old.pid=98", "queue.pid=40", "web.pid=10"]
  })
}

test "files aside are tidied in every searched folder, or listed by path" with scenarios {
  with_plan(() => {
    spent: List<Text> = ["a/.x.pidaudit-aside", "b/.x.pidaudit-undo"]
    others: List<Text> = ["a/deep/.x.pidaudit-aside", ".a/x.pidaudit-aside", "c/.x.pidaudit-aside"]
    for path in spent + others { write_file("run/{path}", "99\n") }
    write_file("run/b/.mail.pid.pidaudit-aside", "30\n")
    set_mode("run/c", 0o555)

    outcome = run_command("repair run plan")
    expect outcome.exit_code == 1 and outcome.stdout.count("done") == 4 and outcome.stderr == ""
    expect outcome.stdout.ends_with(":\nb/.mail.pid.pidaudit-aside\nc/.x.pidaudit-aside\n")
    expect (spent + others).filter(path => scenarios.read_file("run/{path}") is none) == spent
  })
}

test "something aside that can't be deleted doesn't stop a repair" with scenarios {
  with_plan(() => {
    write_file("run/.x.pidaudit-aside/notes", "")
    expect run_command("repair run plan").stdout.count("done") == 4
  })
}

test "a repair keeps a running service's file that an earlier one left aside" with scenarios {
  with_machine(() => {
    // With two candidates, only that file says which is the service.
    start_process(50, "cron")
    start_process(51, "cron")
    aside = each("run/.cron.pid.pidaudit-aside", "run/.cron.pid.pidaudit-undo")
    write_file(aside, "51\n")

    expect run_command("audit run services.json --plan plan").exit_code == 1
    outcome = run_command("repair run plan")
    expect scenarios.read_file(aside) == "51\n"
    expect outcome.exit_code == 1 and outcome.stdout.count("done") == 4
  })
}

test "a file aside that names a running process is listed by a repair, and not by an audit"
    with scenarios {
  with_stale_file(() => {
    before = run_command("audit one one.json")
    start_process(1, "sh")
    write_file("one/.web.pid.pidaudit-aside", "1\n")
    expect run_command("audit one one.json --plan plan") == before
    expect run_command("repair one plan") == CommandResult {
      exit_code: 1,
      stdout: """
        web.pid  remove  skipped: .web.pid.pidaudit-aside is in the way

        Left aside, and may be a running service's. Move each back or delete it:
        .web.pid.pidaudit-aside

        """,
    }
  })
}

test "a locked file aside is kept, though it names no process" with scenarios {
  with_plan(() => {
    write_file("run/.old.pid.pidaudit-aside", "99\n")
    lock("run/.old.pid.pidaudit-aside")
    outcome = run_command("repair run plan")
    expect outcome.exit_code == 1 and outcome.stdout.ends_with("\n.old.pid.pidaudit-aside\n")
    expect scenarios.read_file("run/.old.pid.pidaudit-aside") == "99\n"
  })
}

test "a file that's kept aside is reported, and holds up only its own correction" with scenarios {
  with_plan(() => {
    write_file("run/.mail.pid.pidaudit-undo", "20\n")
    expect run_command("repair run plan") == CommandResult {
      exit_code: 1,
      stdout: """
        db.pid     remove          done
        cache.pid  remove          done
        mail.pid   rewrite for 30  skipped: .mail.pid.pidaudit-undo is in the way
        queue.pid  create for 40   done

        Left aside, and may be a running service's. Move each back or delete it:
        .mail.pid.pidaudit-undo

        """,
    }

    // It's spent once its process has gone.
    end_process(20)
    _ = run_command("repair run plan")
    expect files_in("run") == ["mail.pid=30", "old.pid=98", "queue.pid=40", "web.pid=10"]
  })
}

test "a file aside holds up only the correction in its own folder" with scenarios {
  with_machine(() => {
    start_process(1, "sh")
    write_file(
      "two.json",
      `[{"file": "a/web.pid", "program": "/opt/example/webd", "user": 4321},`
        + `{"file": "b/web.pid", "program": "/opt/example/webd", "user": 4322}]`,
    )

    for name in ["a", "b"] { write_file("two/{name}/web.pid", "4194304\n") }
    write_file("two/a/.web.pid.pidaudit-aside", "1\n")
    expect run_command("audit two two.json --plan plan") == CommandResult {
      exit_code: 1,
      stdout: """
        a/web.pid  stale  4194304 isn't running; the service wasn't found
        b/web.pid  stale  4194304 isn't running; the service wasn't found

        Proposed corrections:
        a/web.pid  remove
        b/web.pid  remove

        """,
    }

    expect run_command("repair two plan") == CommandResult {
      exit_code: 1,
      stdout: """
        a/web.pid  remove  skipped: a/.web.pid.pidaudit-aside is in the way
        b/web.pid  remove  done

        Left aside, and may be a running service's. Move each back or delete it:
        a/.web.pid.pidaudit-aside

        """,
    }
  })
}
