// Where a plan may be saved, and what it can and can't make a repair do.
import file_details
import io
import system
import server/scenarios { main_host, run_command, write_file }
import ../pid_files
import ../plan
import ../proposals
import ./machine { edit_plan, expect_refusal, files_in, link_to, start_process }
import ./setups { with_machine, with_plan }

test "an audit saves its corrections as a plan, and changes no PID file" with scenarios {
  with_machine(() => {
    before = files_in("run")
    expect run_command("audit run services.json --tree 30 --plan plan").exit_code == 1
    expect files_in("run") == before

    saved = main_host().run_function(() => plan.load("plan"))
    expect saved.boot_id == "first" and saved.scope.roots == [30] and saved.scope.services.size == 6
    expect saved.corrections.map(one => (one.file, one.target?.pid else 0))
      == [("db.pid", 0), ("cache.pid", 0), ("mail.pid", 30)]
  })
}

test "a plan can't reach the folder by a link" with scenarios {
  with_machine(() => {
    before = files_in("run")
    link_to("run/web.pid", "to-file")
    link_to("run/queue.pid", "to-missing-file")
    link_to("run", "to-folder")
    main_host().run_function(() => file_details.make_hard_link("run/old.pid", "hard"))

    link = each("to-file", "to-missing-file", "to-folder/web.pid", "hard")
    expect_refusal("audit run services.json --plan {link}", "outside the folder")
    expect files_in("run") == before
  })
}

test "a plan can't be another name for a file in a subfolder" with scenarios {
  with_machine(() => {
    path = each("run/sub/x.pid", "run/sub/notes")
    write_file(path, "99\n")
    main_host().run_function(() => file_details.make_hard_link(system.any_path(path), "hard"))
    expect_refusal("audit run services.json --plan hard", "outside the folder")
    expect scenarios.read_file(path) == "99\n"
  })
}

test "a plan for another folder or boot is refused" with scenarios {
  with_plan(() => {
    before = files_in("run")
    expect_refusal("repair /bin plan", "another folder")
    expect_refusal("repair run services.json", "isn't a plan")
    write_file("/proc/sys/kernel/random/boot_id", "second\n")
    expect_refusal("repair run plan", "another boot")
    expect files_in("run") == before
  })
}

test "a plan can be shortened, but can't be made to do what an audit wouldn't" with scenarios {
  with_plan(() => {
    edit_plan(saved => {
      live = pid_files.read_one(io.Folder.open_to_read("run"), "web.pid").fingerprint()
      saved.corrections = [
        saved.corrections[0],
        proposals.Correction { file: "web.pid", was: live, target: none },
        proposals.Correction { ..saved.corrections[3], file: "../escaped" },
      ]
    })

    expect run_command("repair run plan").stdout == """
      db.pid      remove         done
      web.pid     remove         skipped: an audit no longer proposes this
      ../escaped  create for 40  failed: the path or the operation is invalid

      """
    expect files_in("run") == ["cache.pid=20", "mail.pid=10", "old.pid=98", "web.pid=10"]
    expect scenarios.read_file("escaped") is none
  })
}

test "a correction is skipped if the processes have changed" with scenarios {
  with_plan(() => {
    before = files_in("run")
    start_process(99, "db")              // The dead number is the service's again.
    start_process(50, "cache")           // The service has started.
    start_process(30, "mail", start: 1)  // Another process has the number.
    start_process(41, "queue")           // There are two candidates.

    outcome = run_command("repair run plan")
    expect outcome.exit_code == 1 and outcome.stdout.count("no longer proposes") == 4
    expect files_in("run") == before
  })
}
