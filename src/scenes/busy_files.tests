// A repair leaves a file that has been changed or locked, whether that was before it or during it.
import file_details
import io
import server/scenarios { CommandResult, main_host, run_command, write_file }
import ./faults { interrupt_each_step, set_failure }
import ./machine { backdate, files_in, lock }
import ./setups {
  Kind, plan_anns_file, plan_leftover, plan_one, with_machine, with_plan, with_users,
}

test "a file that has changed is skipped, and the rest are repaired" with scenarios {
  with_plan(() => {
    name = each("db.pid", "mail.pid", "queue.pid")
    write_file("run/{name}", "77\n")

    outcome = run_command("repair run plan")
    expect outcome.exit_code == 1 and outcome.stdout.count("done") == 3
    expect outcome.stdout.contains("skipped: the file has changed")
    expect files_in("run").has("{name}=77")
  })
}

test "a file counts as changed even if it has the same number again, or has gone" with scenarios {
  with_plan(() => {
    write_file("run/cache.pid", "20\n")
    scenarios.remove_file("run/mail.pid")
    expect run_command("repair run plan").stdout.count("the file has changed") == 2
    expect files_in("run") == ["cache.pid=20", "old.pid=98", "queue.pid=40", "web.pid=10"]
  })
}

// Each of these changes just one of the things that a file is known by.
type Tampering = inode | size | time | mode | user | group | last_byte_read

// Its first line is a dead number, and it goes on past the part that's read.
fn long_file(last_byte_read: Str = "x") -> Text { "99\n{"x".repeat(4092)}{last_byte_read}more" }

fn tamper(path: Path, how: Tampering) {
  was = file_details.metadata(path, false) else panic("there's no such file")
  var modified = copy was.modified
  match how {
    :inode => io.save(path, long_file())
    :size => io.open_to_write(path).add("!")
    :time => modified.subsecond_nanos = if modified.subsecond_nanos == 0 { 1 } else { 0 }
    :mode => file_details.chmod(path, 0o600)
    :user => file_details.chown(path, 7, none)
    :group => file_details.chown(path, none, 7)
    :last_byte_read => io.open_to_write(path).write_at(0, long_file("y"))
  }

  file_details.set_times(path, modified, modified)
}

test "a change to any one part of a file's fingerprint makes a repair skip it" with scenarios {
  with_machine(() => {
    write_file("run/db.pid", long_file())
    expect run_command("audit run services.json --plan plan").exit_code == 1

    how = each(Tampering.all)
    main_host().run_function(() => tamper("run/db.pid", how))
    outcome = run_command("repair run plan")
    expect outcome.stdout.starts_with("db.pid     remove          skipped: the file has changed")
    expect outcome.stdout.count("done") == 3 and scenarios.read_file("run/db.pid") is not none
  })
}

test "bytes that aren't text survive the plan, and are told apart" with scenarios {
  with_machine(() => {
    write_file("run/db.pid", concat(["99\n", [0xff]]))
    backdate("run/db.pid")
    expect run_command("audit run services.json --plan plan").exit_code == 1

    byte: u8 = each(0xff, 0xfe)
    main_host().run_function(() => io.open_to_write("run/db.pid").write_at(3, [byte]))
    backdate("run/db.pid")
    expect run_command("repair run plan").exit_code == if byte == 0xff { 0 } else { 1 }
    expect (scenarios.read_file_bytes("run/db.pid") is none) == (byte == 0xff)
  })
}

test "a service that writes its file during a repair keeps it" with scenarios {
  with_machine(() => {
    kind = each(Kind.all)
    interrupt_each_step(
      "repair one plan",
      prepare: () => plan_one(kind),
      act: () => write_file("one/{kind.file}", "77\n"),
      check: _ => { expect scenarios.read_file("one/{kind.file}") == "77\n" },
    )
  })
}

test "a service that opens its file during a repair, and writes later, keeps it" with scenarios {
  with_machine(() => {
    kind = each(Kind.all)
    interrupt_each_step(
      "repair one plan",
      prepare: () => plan_one(kind),
      act: () => main_host().run_function(() => io.open_to_write("one/{kind.file}")),
      check: trial => {
        main_host().run_function(() => trial.acted.write_at(0, "77\n"))
        expect scenarios.read_file("one/{kind.file}") == "77\n"
      },
    )
  })
}

test "a user's service that writes its file as it's being created keeps it" with scenarios {
  with_users(() => {
    interrupt_each_step(
      "repair two plan",
      prepare: plan_anns_file,
      act: () => write_file("two/a/web.pid", "77\n"),
      check: _ => { expect files_in("two") == ["a/web.pid=77", "b/web.pid=11"] },
    )
  })
}

test "an unlisted service that writes its file during a repair keeps it" with scenarios {
  with_machine(() => {
    interrupt_each_step(
      "repair all plan",
      prepare: plan_leftover,
      act: () => write_file("all/a/job.pid", "20\n"),
      check: _ => { expect files_in("all") == ["a/job.pid=20"] },
    )
  })
}

test "a file that's written during a repair isn't deleted if the disk then fails" with scenarios {
  with_machine(() => {
    kind = each(Kind.removal, Kind.rewrite)
    good_changes = each(0..4)
    interrupt_each_step(
      "repair one plan",
      prepare: () => {
        _ = set_failure(:changes, none)
        main_host().run_function(() => io.remove_tree("one"))
        plan_one(kind)
      },
      act: () => {
        write_file("one/{kind.file}", "77\n")
        _ = set_failure(:changes, good_changes)
      },
      check: trial => {
        // It's in its place, or else where the report says.
        aside = ".{kind.file}.pidaudit-aside"
        place = if trial.outcome.stdout.contains(aside) { aside } else { Text(kind.file) }
        expect scenarios.read_file("one/{place}") == "77\n"
      },
    )
  })
}

test "a locked file is ambiguous, and gets no correction" with scenarios {
  with_machine(() => {
    write_file("one/mail.pid", "99\n")
    write_file("one.json", `[{"file": "mail.pid", "program": "/bin/mail"}]`)
    lock("one/mail.pid")
    expect run_command("audit one one.json") == CommandResult {
      exit_code: 1,
      stdout: "mail.pid  ambiguous  99 isn't running; it's locked; the service is 30\n",
    }

    write_file("one/mail.pid", "30\n")
    lock("one/mail.pid")
    expect run_command("audit one one.json").stdout == "mail.pid  live  30 is the service\n"
  })
}

test "a file that's locked after the audit is skipped" with scenarios {
  with_plan(() => {
    name = each("db.pid", "mail.pid")
    before = scenarios.read_file("run/{name}")
    lock("run/{name}")

    outcome = run_command("repair run plan")
    expect outcome.exit_code == 1 and outcome.stdout.count("done") == 3
    expect outcome.stdout.contains("skipped: it's locked")
    expect scenarios.read_file("run/{name}") == before
  })
}
