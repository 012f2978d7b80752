// PID files in the folders below FOLDER.
import file_details
import io
import json
import system
import server/scenarios { CommandResult, main_host, run_command, write_file }
import ../pid_files
import ../services
import ../users
import ./faults { interrupt_each_step }
import ./machine { expect_refusal, files_in, set_mode, set_users }
import ./setups { Kind, with_machine }

test "one audit and one repair cover the services' own folders" with scenarios {
  with_machine(() => {
    write_file("/etc/passwd", "root:x:0:0:root:/root:/bin/sh\n")
    write_file(
      "all.json",
      `[{"file": "web/web.pid", "program": "/opt/example/webd", "user": "root"},`
        + `{"file": "db/db.pid", "program": "/opt/example/dbd"},`
        + `{"file": "app/v1/app.pid", "program": "/opt/example/appd", "user": 4321}]`,
    )

    write_file("all/web/notes.txt", "x\n")
    for path in ["web/web", "app/v1/app", "app/v1/old", "app/v2/unseen", "cache/web", "top"] {
      write_file("all/{path}.pid", "4194304\n")
    }

    expect run_command("audit all all.json --plan plan") == CommandResult {
      exit_code: 1,
      stdout: """
        web/web.pid     stale    4194304 isn't running; the service wasn't found
        db/db.pid       stopped  no file; the service wasn't found
        app/v1/app.pid  stale    4194304 isn't running; the service wasn't found
        app/v1/old.pid  stale    4194304 isn't running; no service is listed for it
        cache/web.pid   stale    4194304 isn't running; no service is listed for it
        top.pid         stale    4194304 isn't running; no service is listed for it

        Proposed corrections:
        web/web.pid     remove
        app/v1/app.pid  remove

        """,
    }

    expect run_command("repair all plan")
      == CommandResult { stdout: "web/web.pid     remove  done\napp/v1/app.pid  remove  done\n" }
    expect run_command("audit all all.json") == CommandResult {
      exit_code: 1,
      stdout: """
        web/web.pid     stopped  no file; the service wasn't found
        db/db.pid       stopped  no file; the service wasn't found
        app/v1/app.pid  stopped  no file; the service wasn't found
        app/v1/old.pid  stale    4194304 isn't running; no service is listed for it
        cache/web.pid   stale    4194304 isn't running; no service is listed for it
        top.pid         stale    4194304 isn't running; no service is listed for it

        """,
    }
  })
}

test "a subfolder that can't be searched is named, and doesn't change the exit code"
    with scenarios {
  with_machine(() => {
    write_file("one.json", "[]")
    write_file("one/shut/x.pid", "99\n")
    set_mode("one/shut", each(0, 0o400, 0o100))
    command = "audit one one.json --plan plan"
    for line in [command, command, "repair one plan"] {
      expect run_command(line)
        == CommandResult { stderr: "pidaudit: couldn't search shut: access is denied\n" }
    }
  })
}

// The machine, with each kind of correction due in a folder of its own.
fn with_subfolders(scene: fn()) {
  with_machine(() => {
    listings = Kind.all.map(kind => {
      services.Listing { file: "{kind.name}/v1/{kind.file}", program: kind.program }
    })

    write_file("sub.json", json.encode(listings))
    for kind in Kind.all {
      write_file("sub/{kind.name}/v1/keep", "")
      if kind.before is some(text) { write_file("sub/{kind.name}/v1/{kind.file}", text) }
    }

    expect run_command("audit sub sub.json --plan plan").exit_code == 1
    scene()
  })
}

test "one repair corrects files in many folders, and leaves nothing aside" with scenarios {
  with_subfolders(() => {
    expect run_command("repair sub plan") == CommandResult {
      stdout: """
        removal/v1/db.pid      remove          done
        rewrite/v1/mail.pid    rewrite for 30  done
        creation/v1/queue.pid  create for 40   done

        """,
    }

    expect files_in("sub").filter(text => not text.contains("keep"))
      == ["creation/v1/queue.pid=40", "rewrite/v1/mail.pid=30"]
    expect run_command("audit sub sub.json").exit_code == 0
  })
}

test "nothing is changed in a folder that can't be listed, nor by a plan that's a file there"
    with scenarios {
  with_subfolders(() => {
    before = files_in("sub")
    main_host().run_function(() => file_details.make_hard_link("sub/removal/v1/db.pid", "hard"))
    for kind in Kind.all { set_mode("sub/{kind.name}/v1", 0o300) }
    expect_refusal("audit sub sub.json --plan hard", "outside the folder")
    expect run_command("repair sub plan").stdout.count("failed: access is denied") == 3

    for kind in Kind.all { set_mode("sub/{kind.name}/v1", 0o755) }
    expect files_in("sub") == before
  })
}

test "a file whose folder doesn't exist is absent, and gets no correction" with scenarios {
  with_subfolders(() => {
    main_host().run_function(() => {
      for path in ["removal", "creation/v1"] { io.remove_tree(system.any_path("sub/{path}")) }
    })

    expect run_command("audit sub sub.json") == CommandResult {
      exit_code: 1,
      stdout: """
        removal/v1/db.pid      stopped  no file; the service wasn't found
        rewrite/v1/mail.pid    stale    99 isn't running; the service is 30
        creation/v1/queue.pid  missing  no file; the service is 40; its folder doesn't exist

        Proposed corrections:
        rewrite/v1/mail.pid  rewrite for 30

        """,
    }

    // This plan was made while the folders were there.
    expect run_command("repair sub plan") == CommandResult {
      exit_code: 1,
      stdout: """
        removal/v1/db.pid      remove          skipped: the file has changed since the audit
        rewrite/v1/mail.pid    rewrite for 30  done
        creation/v1/queue.pid  create for 40   skipped: an audit no longer proposes this

        """,
    }

    expect main_host().run_function(() => io.list_names("sub") + io.list_names("sub/creation"))
      == ["creation", "rewrite"]
  })
}

// Returns all that could show a change to the folder's files.
fn fingerprints(path: Path) -> List<(Text, pid_files.PidFile)> {
  main_host().run_function(() => {
    folder = io.Folder.open_to_read(path)
    folder.list_names().map(name => (name, pid_files.read_one(folder, name)))
  })
}

// Makes one/a afresh, with the file that needs this kind of correction, and a decoy just like it.
fn make_decoy(decoy: Path, kind: Kind) {
  main_host().run_function(() => {
    for path in [decoy, "one"] { io.remove_tree(path) }
    for path in [decoy, "one/a"] {
      io.make_folders(path)
      file_details.chown(path, 7, 7)
      io.save("{path}/.x.pidaudit-aside", "")
    }

    // It's the very file that the plan gives up.
    if kind.before is some(text) {
      io.save("one/a/{kind.file}", text)
      file_details.make_hard_link("one/a/{kind.file}", "{decoy}/{kind.file}")
    }
  })
}

test "a subfolder that's swapped for a link during a repair leads it nowhere" with scenarios {
  set_time_limit(120s)
  with_machine(() => {
    kind = each(Kind.all)
    user: users.User? = each(none, :number(7))
    for pid in [30, 40] { set_users(pid, 7, 7) }
    listing = services.Listing { file: "a/{kind.file}", program: kind.program, user }
    write_file("one.json", json.encode([listing]))

    // The link leads out of the folder, or to another part of it.
    decoy: Path = if each(true, false) { "decoy" } else { "one/deep/decoy" }
    interrupt_each_step(
      "repair one plan",
      prepare: () => {
        make_decoy(decoy, kind)
        expect run_command("audit one one.json --plan plan").stdout.contains("Proposed")
        fingerprints(decoy)
      },
      act: () => main_host().run_function(() => {
        io.rename("one/a", "one/moved")
        file_details.make_symlink(system.any_path(io.real_path(decoy)), "one/a")
      }),
      check: trial => { expect fingerprints(decoy) == trial.prepared },
    )
  })
}
