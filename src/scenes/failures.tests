// A repair that fails, is killed, loses its report or meets another.
import file_details
import io
import server/scenarios { CommandResult, main_host, run_command, write_file }
import ./faults { fail_each_call }
import ./machine { files_in }
import ./setups {
  Kind, plan_anns_file, plan_leftover, plan_one, with_machine, with_plan, with_users,
}

test "a correction that fails is reported, and the rest go on" with scenarios {
  with_plan(() => {
    main_host().edit_disk(disk => disk.write_errors_one_in = 1)
    outcome = run_command("repair run plan")
    expect outcome.exit_code == 1 and outcome.stdout.count("failed: ") == 2
    expect files_in("run") == ["mail.pid=10", "old.pid=98", "web.pid=10"]
  })
}

// A repair isn't synced, since a power cut ends the processes that the files are about. The state
// is read by an audit, since a kill may leave a hidden file aside until the next repair.
test "a kill or a failing disk leaves the old file or the new one" with scenarios {
  set_time_limit(120s)
  with_machine(() => {
    plan_one(each(Kind.all))
    scenarios.check_all_or_nothing(
      "repair one plan",
      reads: ["audit one one.json"],
      except: [:power_loss],
      second_run_lasts: false,
    )
  })
}

test "a kill leaves a user's new file whole, or for the next repair to make" with scenarios {
  set_time_limit(120s)
  with_users(() => {
    plan_anns_file()
    scenarios.check_all_or_nothing(
      "repair two plan",
      reads: ["audit two two.json"],
      except: [:power_loss],
      second_run_lasts: false,
    )
  })
}

test "whichever call fails, a new file is its user's or isn't there" with scenarios {
  with_users(() => {
    fail_each_call(
      :changes,
      prepare: plan_anns_file,
      command: () => run_command("repair two plan"),
      check: trial => {
        made = main_host().run_function(() => file_details.metadata("two/a/web.pid", false))
        expect if made is some(file) {
          (file.user, file.group) == (7, 70)
        } else {
          trial.has_failed
        }

        expect trial.outcome.exit_code != 0 or files_in("two") == ["a/web.pid=10", "b/web.pid=11"]
      },
    )
  })
}

// Runs the command with nobody to read what it prints.
fn run_unread(command: Str) -> CommandResult {
  running = scenarios.start_command(command, has_piped_output: true)
  running.close_output()
  exit_code = running.wait_for_exit(1m) else panic("it didn't end")
  CommandResult { exit_code, stderr: running.stderr() }
}

test "a repair whose report is lost exits with 1 if it changed a file, and else with 2"
    with scenarios {
  with_machine(() => {
    plan_one(each(Kind.all))
    first = run_unread("repair one plan")
    expect first.exit_code == 1 and first.stderr.contains("the report is lost")
    expect run_unread("repair one plan").exit_code == 2
  })
}

test "whichever call fails, a repair that exits with 2 has changed nothing" with scenarios {
  with_machine(() => {
    is_read = each(true, false)
    has_files_aside = each(true, false)
    write_file("one.json", `[{"file": "db.pid", "program": "/bin/db"}]`)

    fail_each_call(
      :any_kind,
      prepare: () => {
        main_host().run_function(() => io.remove_tree("run"))
        write_file("run/db.pid", "99\n")
        for name in ["a", "b"] {
          if has_files_aside { write_file("run/.{name}.pidaudit-aside", "") }
        }

        expect run_command("audit run one.json --plan plan").exit_code == 1
        files_in("run")
      },
      command: () => if is_read {
        run_command("repair run plan")
      } else {
        run_unread("repair run plan")
      },
      check: trial => {
        expect trial.outcome.exit_code != 2 or files_in("run") == trial.prepared
      },
    )
  })
}

test "two repairs at once act as if one ran after the other" with scenarios {
  with_machine(() => {
    plan_one(each(Kind.all))
    scenarios.check_concurrent("repair one plan", "repair one plan", busy: ["busy"])
  })
}

test "two repairs of a leftover act as if one ran after the other" with scenarios {
  with_machine(() => {
    plan_leftover()
    scenarios.check_concurrent("repair all plan", "repair all plan", busy: ["busy"])
  })
}
