// The starting points that scenes share.
import file_details
import json
import server/scenarios { CommandResult, main_host, run_command, write_file }
import ../main { with_main }
import ../services
import ./machine { backdate, set_users, start_process }

// A machine with a file for each of the main verdicts.
pub fn with_machine(scene: fn()) {
  with_main(() => {
    write_file("/proc/sys/kernel/random/boot_id", "first\n")
    names: List<Text> = ["web", "db", "cache", "mail", "queue", "cron"]
    for name in names + ["sh"] { write_file("/bin/{name}", "ELF") }
    listings = names.map(name => services.Listing { file: "{name}.pid", program: "/bin/{name}" })
    write_file("services.json", json.encode(listings))

    start_process(10, "web")
    start_process(20, "sh")
    start_process(30, "mail")
    start_process(40, "queue")
    for (name, pid) in [("web", 10), ("db", 99), ("cache", 20), ("mail", 10), ("old", 98)] {
      write_file("run/{name}.pid", "{pid}\n")
    }

    backdate("run/cache.pid")
    scene()
  })
}

// The same machine, after an audit has saved a plan.
pub fn with_plan(scene: fn()) {
  with_machine(() => {
    expect run_command("audit run services.json --plan plan").exit_code == 1
    scene()
  })
}

// A folder whose only file is stale, for a program that isn't installed.
pub fn with_stale_file(scene: fn()) {
  with_machine(() => {
    write_file("one.json", `[{"file": "web.pid", "program": "/opt/example/webd"}]`)
    write_file("one/web.pid", "4194304\n")
    expect run_command("audit one one.json --plan plan") == CommandResult {
      exit_code: 1,
      stdout: """
        web.pid  stale  4194304 isn't running; the service wasn't found

        Proposed corrections:
        web.pid  remove

        """,
    }

    scene()
  })
}

// Each kind of correction, with what the file holds beforehand.
pub table Kind | file: Str   | program: Str | before: Text? {
  removal      | "db.pid"    | "/bin/db"    | "99\n"
  rewrite      | "mail.pid"  | "/bin/mail"  | "99\n"
  creation     | "queue.pid" | "/bin/queue" | none
}

// Saves a plan with just one correction, for the folder "one".
pub fn plan_one(kind: Kind) {
  write_file("one/keep", "")
  if kind.before is some(text) {
    write_file("one/{kind.file}", text)
  } else {
    scenarios.remove_file("one/{kind.file}")
  }

  listing = services.Listing { file: kind.file, program: kind.program }
  write_file("one.json", "[{json.encode(listing)}]")
  expect run_command("audit one one.json --plan plan").stdout.contains("Proposed")
}

// The machine, with two services that differ only by user. Process 10 is Ann's, and 11 is 8's.
pub fn with_users(scene: fn()) {
  with_machine(() => {
    write_file("/etc/passwd", "ann:x:7:70::/:\n")
    write_file(
      "two.json",
      `[{"file": "a/web.pid", "program": "/bin/web", "user": "ann"},`
        + `{"file": "b/web.pid", "program": "/bin/web", "user": 8}]`,
    )

    start_process(11, "web")
    set_users(10, 7, 7)
    set_users(11, 8, 8)
    for name in ["a", "b"] { write_file("two/{name}/web.pid", "99\n") }
    scene()
  })
}

// Saves a plan whose only correction is to create Ann's file, in her own folder.
pub fn plan_anns_file() {
  scenarios.remove_file("two/a/web.pid")
  write_file("two/b/web.pid", "11\n")
  main_host().run_function(() => file_details.chown("two/a", 7, 70))
  expect run_command("audit two two.json --plan plan").stdout
    .ends_with("a/web.pid  create for 10\n")
}

pub const unlisted_audit = "audit all all.json --remove-unlisted --plan plan"

// Saves a plan whose only correction is to remove a/job.pid.
pub fn plan_leftover() {
  write_file("all.json", "[]")
  write_file("all/a/job.pid", "99\n")
  expect run_command(unlisted_audit).stdout.ends_with("  remove\n")
}
