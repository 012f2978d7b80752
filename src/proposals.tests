import system
import ./examples {
  Binary, facts_of, holding, naming, process, run_by, service, service_of, worker_of,
}
import ./pid_files { PidFile }
import ./processes { Process }

fn corrections_for(facts: Facts, remove_unlisted: Bool = false) -> List<Correction> {
  propose_all(audit.audit(facts), facts, remove_unlisted)
}

// Returns the correction of one service's file, in words.
fn offer(file: PidFile, running: [Process]) -> Text {
  [correction] =
    corrections_for(facts_of([service("web", :web)], [("web", file)], running)) else return "leave"

  expect correction.was == file.fingerprint()
  if correction.target is some(target) { "write {target.pid}" } else { "remove" }
}

test "a wrong or lost record is pointed at the running service" {
  file = each(:absent, naming(9), naming(20), naming(20, -1h), holding(:empty))
  expect offer(file, [process(10, :web), process(20, :shell)]) == "write 10"
}

test "a stale or recycled record is removed if the service isn't running" {
  expect offer(each(naming(9), naming(20, -1h), holding(:empty)), [process(20, :shell)]) == "remove"
}

test "a fork in another's session isn't given a record that a process has left behind" {
  fork = Process { ..process(10, :web), is_fork: true, group: 8, session: each(8, none) }
  running = [fork, process(20, :shell)]
  expect offer(each(naming(9), naming(20, -1h)), running) == "leave"
  expect offer(each(:absent, holding(:empty), naming(20)), running) == "write 10"
}

test "a fork that leads its session is given the record, as is a program that was run afresh" {
  web = process(10, :web)
  lone = each(Process { ..web, is_fork: true }, Process { ..web, group: 8, session: 8 })
  expect offer(each(naming(9), naming(20, -1h)), [lone, process(20, :shell)]) == "write 10"
}

test "with no args, a program that runs under another of its names isn't given a record" {
  applet = Process { ..process(10, :web), name: "ash", args: ["ash", "web"] }
  expect offer(each(:absent, naming(9), holding(:empty)), [applet]) == "leave"
  expect audit.audit(facts_of([service("web", :web)], [("web", naming(10))], [applet]))[0].verdict()
    == :live
  expect corrections_for(facts_of([service("web", :web, ["ash"])], [], [applet])).size == 1

  named =
    each(Process { ..applet, name: "web" }, Process { ..applet, args: [each("web", "./x/web")] })
  expect offer(naming(9), [named]) == "write 10"
}

test "a process's name is the listed one as far as Linux keeps it, even to half a character" {
  (listed, kept, is_given) = each(
    ("abcdefghijklmnopq", "abcdefghijklmno".bytes, true),
    ("abcdefghijklmnopq", "abcdefghijklmn".bytes, false),
    ("abcdefghijklmn", "abcdefghijklmno".bytes, false),
    ("abcdefghijklmné", "abcdefghijklmné".bytes[..15], true),
    ("abcdefghijklmné", "abcdefghijklmn".bytes, false),
  )

  var linked = service("web", :web)
  linked.listing.program = "/bin/{listed}"
  titled = Process { ..process(10, :web), name: system.decode_file_name(kept), args: ["serving"] }
  expect corrections_for(facts_of([linked], [], [titled])).is_empty() != is_given
}

test "a stranger that's over two seconds newer than the service keeps its file" {
  web = process(10, :web)
  (lag, expected) = each((-201, "write 10"), (0, "write 10"), (200, "write 10"), (201, "leave"))
  script = Process { ..process(20, :shell), start: web.start + lag }
  expect offer(naming(20, 3s), [web, script]) == expected

  // It can't have written a file that's older than itself.
  expect offer(naming(20, -1h), [web, script]) == "write 10"
}

test "what may be a launcher that's still at work keeps its file" {
  expect offer(naming(20), [process(20, :shell)]) == "leave"
}

test "a service whose program can't be read keeps its file after the clock is set forward" {
  renamed = Process { ..process(10, :web), program: :hidden, name: "main-loop" }
  args: List<Text> = each([], ["serving"])
  expect offer(naming(10, -1h), [Process { ..renamed, args }]) == "leave"
}

test "live, stopped, unreadable and ambiguous cases are left" {
  web = process(10, :web)
  expect offer(each(naming(10), naming(10, -1h), holding(:malformed), :unreadable("")), [web])
    == "leave"
  expect offer(each(:absent, holding(:malformed), holding(:empty, is_open: true)), []) == "leave"
  expect offer(each(:absent, naming(9)), [web, process(11, :web)]) == "leave"
}

test "a file with more lines may be removed, but isn't rewritten" {
  expect offer(holding(:number(9, true)), []) == "remove"
  expect offer(holding(:number(9, true)), [process(10, :web)]) == "leave"
}

test "an unlisted file is left, even if it's stale" {
  expect corrections_for(facts_of([], [("x.pid", naming(9))], [])).is_empty()
}

// Whether an audit that's asked to would remove this unlisted file.
fn is_offered(
  file: PidFile,
  running: [Process],
  listed: [Service] = [],
  path: Str = "x.pid",
) -> Bool {
  facts = facts_of(listed, [(path, file)], running)
  usual = corrections_for(facts)
  expect usual.all(correction => correction.file != path)

  corrections = corrections_for(facts, remove_unlisted: true)
  if corrections == usual { return false }
  expect corrections == usual + [Correction { file: path, was: file.fingerprint(), target: none }]
  true
}

test "an unlisted file is a leftover if it's empty or its process has exited, whatever its date" {
  expect is_offered(holding(each(:empty, :number(9, false)), each(-100h, 0s, 100h)), [])
}

test "an unlisted file stays if it has more lines, is in use, can't be read or may be right" {
  file = each(
    holding(:number(each(9, 10), true), -1h),
    holding(:number(10, false), -1h, is_locked: true),
    holding(each(:empty, :number(9, false)), is_open: true),
    holding(each(:empty, :number(9, false)), is_locked: true),
    holding(:malformed),
    :unreadable(""),
    naming(10, each(0s, -62s, 100h)),
  )

  expect not is_offered(file, [process(10, :web)])
}

// Once the clock has been set forward, a running service's own file looks just the same.
test "a recycled unlisted file stays if it names a process, whatever the names and listings are" {
  shell = process(10, :shell)
  web = run_by(process(10, :web), 7)
  (own_path, named) = each(
    ("x.pid", each(shell, process(10, :web), web, run_by(web, 8), process(10, :old_web))),
    ("x.pid", worker_of(process(5, :web), 10)),
    ("x.pid", Process { ..process(10, :db), program: :hidden }),
    ("x.pid", Process { ..web, program: :hidden, args: ["serving"] }),
    ("x.pid", process(10, :shell, args: ["--pidfile=/run/x.pid"])),
    ("dhclient-eth0.pid", Process { ..shell, name: "dhclient" }),
    ("crond.pid", Process { ..shell, name: "cron", program: :hidden }),
    ("redis/6379.pid", Process { ..shell, name: "Redis-server" }),
    ("db.pid", Process { ..process(10, :db), args: ["serving"] }),
    ("jobs/backup.pid", process(10, :shell, args: ["/opt/backup.sh"])),
  )

  running: List<Process> = each([named], [named, run_by(process(5, :web), 7)])
  listed: List<Service> =
    each([], [service("web", :web, ["--port"])], [service("db", :db, ["-x"]), service_of(7)])
  file = naming(10, each(-63s, -1h, -100h))
  expect not is_offered(file, running, listed, each(own_path, "other/one.pid"))
}

test "a thread, or one of the kernel's, keeps no recycled file" {
  web = Process { ..process(10, :web), name: "web" }
  named = each(Process { ..web, is_thread: true }, Process { ..web, program: :kernel })
  expect is_offered(naming(10, -1h), [named], [service("web", :web)], "web-old.pid")
}

// With so few numbers, programs and arguments, they often collide.
type Number = Int where 2 <= it <= 5
type SomeUser = Int where 0 <= it <= 2
type Argument = x | y

table Age | shift: Duration {
  old     | -1h
  same    | 0s
  future  | 9h
}

data SomeProcess {
  pid: Number,
  binary: Binary,
  parent: Number?,
  argument: Argument,
  is_fork: Bool,
  real: SomeUser,
  effective: SomeUser?,
}

data SomeService { is_db: Bool, argument: Argument?, names: Number?, age: Age, user: SomeUser? }

fn some_facts(listed: [SomeService], running: [SomeProcess]) -> Facts {
  var expected = List<Service>(), files = List<(Text, PidFile)>()
  for index, one in listed.first_items(4) {
    args: List<Text> = if one.argument is some(argument) { [argument.name] } else { [] }
    plain = service("{index}", if one.is_db { :db } else { :web }, args)
    expected.push(Service { ..plain, user: one.user })
    if one.names is some(pid) { files.push(("{index}", naming(pid, one.age.shift))) }
  }

  facts_of(expected, files, running.map(one => {
    plain = process(one.pid, one.binary, one.parent else 1, [one.argument.name])
    run_by(Process { ..plain, is_fork: one.is_fork, session: 1 }, one.real, one.effective)
  }))
}

test "corrections make files live, and spoil none that was" (
  listed: List<SomeService>,
  running: List<SomeProcess>,
) {
  var facts = some_facts(listed, running)
  before = audit.audit(facts)
  corrections = corrections_for(facts)
  for correction in corrections {
    facts.files[correction.file] = if correction.target is some(target) {
      naming(target.pid)
    } else {
      :absent
    }
  }

  for index, finding in audit.audit(facts) {
    if corrections.first_where(one => one.file == finding.name) is some(correction) {
      expect finding.verdict() == if correction.target is none { :stopped } else { :live }
    } else if before[index].verdict() is :live {
      expect finding == before[index]
    }
  }
}

test "the order of the services and the processes changes no verdict" (
  listed: List<SomeService>,
  running: List<SomeProcess>,
) {
  facts = some_facts(listed, running)
  var reversed = Facts { ..facts, services: facts.services.reversed() }
  reversed.snapshot.running =
    Map.of(facts.snapshot.running.values().reversed(), one => (one.pid, one))

  expect audit.audit(reversed).reversed().map(finding => (finding.verdict(), finding.cause))
    == audit.audit(facts).map(finding => (finding.verdict(), finding.cause))
  expect corrections_for(reversed).reversed() == corrections_for(facts)
}

data SomeFile { names: Number?, has_more: Bool, age: Age }

test "removing the leftovers adds only removals, and takes no file from a running process" (
  listed: List<SomeService>,
  running: List<SomeProcess>,
  unlisted: List<SomeFile>,
) {
  var facts = some_facts(listed, running)
  for index, one in unlisted {
    facts.files["{index}.pid"] = holding(
      if one.names is some(pid) { :number(pid, one.has_more) } else { :empty },
      one.age.shift,
    )
  }

  usual = corrections_for(facts)
  corrections = corrections_for(facts, remove_unlisted: true)
  expect corrections.first_items(usual.size) == usual

  for correction in corrections[usual.size..] {
    expect correction.file.ends_with(".pid") and correction.target is none
    removed = facts.files.swap_remove(correction.file) else panic("there's no such file")
    expect not running.any(one => removed.number() == one.pid)
  }

  // So no ambiguous case has been cleared up by removing what made it so.
  expect corrections_for(facts, remove_unlisted: true) == usual
}
