import ./examples { facts_of, holding, naming, process, run_by, service, service_of, worker_of }
import ./users { UserId }

fn audit_web(file: PidFile, running: [Process], roots: [Pid] = []) -> Finding {
  audit(facts_of([service("web", :web)], [("web", file)], running, roots))[0]
}

fn judged(file: PidFile, running: [Process], roots: [Pid] = []) -> (Verdict, Cause) {
  finding = audit_web(file, running, roots)
  (finding.verdict(), finding.cause)
}

test "live, stale, recycled and misdirected are told apart" {
  expect judged(naming(10), [process(10, :web)]) == (:live, :confirmed)
  expect judged(naming(10), []) == (:stale, :exited)
  expect judged(naming(10, -10m), [process(10, :shell)]) == (:recycled, :reused)
  expect judged(naming(10), [process(10, :shell)]) == (:misdirected, :stranger)
}

test "a file may be absent, empty or unreadable" {
  expect judged(:absent, [process(10, :web)]) == (:missing, :lost)
  expect judged(:absent, []) == (:stopped, :idle)
  expect judged(holding(:empty), []) == (:stale, :empty)
  expect judged(holding(:malformed), [process(10, :web)]) == (:unreadable, :malformed)
  expect judged(:unreadable("denied"), []) == (:unreadable, :unopened)
}

test "a file may name the launcher, even one that has exited" {
  launched = Process { ..process(11, :web, parent: 10), session: 10 }
  expect judged(naming(10), [process(10, :shell), launched]) == (:misdirected, :launcher)
  expect judged(naming(10), [launched]) == (:misdirected, :exited_launcher)
  expect judged(naming(10), [Process { ..launched, is_fork: true }]) == (:ambiguous, :survivor)
}

test "a worker is the wrong process, but a successor may be the right one" {
  leader = process(10, :web)
  worker = worker_of(leader, 11)
  thread = Process { ..worker, is_thread: true }
  expect judged(naming(11), [leader, each(worker, thread)]) == (:misdirected, :worker)

  successor = each(Process { ..worker, is_fork: false }, Process { ..worker, session: 11 })
  expect judged(naming(11), [leader, successor]) == (:ambiguous, :child)
}

test "a fork is never the service if its parent may be its master, but can't be confirmed" {
  web = process(10, :web)
  master = each(
    Process { ..web, program: :hidden },
    Process { ..web, program: :hidden, args: [] },
    Process { ..web, program: :hidden, args: ["serving"], is_headless: true },
  )

  running = [master, worker_of(web, 11)]
  expect judged(naming(11), running) == (:ambiguous, :possible_worker)
  expect judged(:absent, running) == (:ambiguous, :lost)
}

test "nor is a fork with the listed arguments, if its parent's can't be read, or its program" {
  web = process(10, :web, args: ["-x"])
  master = each(Process { ..web, args: [] }, Process { ..web, program: :hidden, args: ["-x"] })
  running = [master, worker_of(web, 11)]
  finding = audit(facts_of([service("web", :web, ["-x"])], [("web", naming(11))], running))[0]
  expect (finding.verdict(), finding.cause) == (:ambiguous, :possible_worker)
}

test "a service stays live if what launched or adopted it can't be inspected" {
  web = process(10, :web)
  hidden = Process { ..web, program: :hidden }
  fork = worker_of(web, 11)
  running = each(
    [hidden, Process { ..fork, is_fork: false }],
    [hidden, Process { ..fork, session: 11 }],
    [Process { ..hidden, args: ["init"] }, fork],
  )

  expect judged(naming(11), running) == (:live, :confirmed)
}

test "a fork is a survivor if the file names the leader of just its group, or just its session" {
  fork = Process { ..process(11, :web), is_fork: true }
  survivor = each(Process { ..fork, group: 10 }, Process { ..fork, session: 10 })
  expect judged(naming(10), [survivor]) == (:ambiguous, :survivor)
}

test "a thread is the wrong process even if it's no fork, but a grandchild may be right" {
  leader = process(10, :web)
  thread = Process { ..leader, pid: 11, parent: 10, is_thread: true }
  expect judged(naming(11), [leader, thread]) == (:misdirected, :worker)

  worker = worker_of(leader, 11)
  expect judged(naming(12), [leader, worker, worker_of(worker, 12)]) == (:ambiguous, :child)
}

test "a file is dated in the future if it's ahead by more than the slack" {
  expect judged(naming(10, 1h + 62s), [process(10, :shell)]) == (:misdirected, :stranger)
  expect judged(naming(10, 1h + 63s), [process(10, :shell)]) == (:ambiguous, :undated)
}

test "a changed clock makes a case ambiguous, and never condemns the service" {
  expect judged(naming(10, -100_000h), [process(10, :web)]) == (:ambiguous, :too_new)
  expect judged(naming(10, 100_000h), [process(10, :web)]) == (:live, :confirmed)
  expect judged(naming(10, 100_000h), [process(10, :shell)]) == (:ambiguous, :undated)
}

test "what can't be confirmed is ambiguous" {
  expect judged(naming(10, each(0s, -1h)), [process(10, :old_web)]) == (:ambiguous, :lookalike)
  expect judged(naming(10), [Process { pid: 10 }]) == (:ambiguous, :hidden)
  expect judged(naming(10), [process(5, :shell), process(10, :web, parent: 4)], [5])
    == (:ambiguous, :outside)

  var facts = facts_of([service("web", :web)], [("web", naming(10))], [])
  facts.snapshot.hidden.add(10)
  expect audit(facts)[0].cause == :hidden
}

test "a newer process whose program can't be read is someone else only if more than time says so" {
  hidden = Process { pid: 10, start: 360_000, args: ["cron"] }
  expect judged(naming(10, -1h), [hidden]) == (:ambiguous, :unidentified)
  expect judged(naming(10, -1h), [Process { ..hidden, is_thread: true }]) == (:recycled, :reused)

  with_args = [service("web", :web, ["--port"])]
  expect audit(facts_of(with_args, [("web", naming(10, -1h))], [hidden]))[0].cause == :reused
}

test "a dead number is ambiguous if there are two candidates, or the file is still open" {
  expect judged(naming(9), [process(10, :web), process(11, :web)]) == (:ambiguous, :exited)
  expect judged(holding(:number(9, false), is_open: true), []) == (:ambiguous, :exited)
  expect judged(holding(:number(9, false), is_open: true), [process(9, :web)])
    == (:live, :confirmed)
}

test "a locked file is ambiguous, unless it's live or unreadable" {
  running = [process(10, :web), process(20, :shell)]
  wrong =
    holding(each(:empty, :number(9, false), :number(20, false)), each(0s, -1h), is_locked: true)
  expect audit(facts_of([service("web", :web)], [("web", wrong), ("unlisted", wrong)], running))
    .all(finding => finding.verdict() is :ambiguous)
  expect judged(holding(:number(10, false), is_locked: true), running) == (:live, :confirmed)
  expect judged(holding(:malformed, is_locked: true), running) == (:unreadable, :malformed)
}

test "two files that name one process" {
  files: List<(Text, PidFile)> = [("a", naming(10)), ("b", naming(10))]
  running = [process(10, :web)]
  expect audit(facts_of([service("a", :web), service("b", :db)], files, running)).map(f => f.cause)
    == [:confirmed, :other_service]
  expect audit(facts_of([service("a", :web), service("b", :web)], files, running)).map(f => f.cause)
    == [:contested, :contested]
}

test "an unlisted file gets a verdict, but is never live" {
  files: List<(Text, PidFile)> = [("a", naming(10)), ("b", naming(10, -1h)), ("c", naming(9))]
  expect audit(facts_of([], files, [process(10, :web)])).map(finding => finding.verdict())
    == [:ambiguous, :recycled, :stale]
}

test "a file that names a process which fits in all but its user is ambiguous, at any time" {
  named = run_by(process(10, :web), each(0, 7, 8), each(0, 8))
  files: List<(Text, PidFile)> = [("web", naming(10, each(-1h, 0s, 9h)))]
  running: List<Process> = each([named], [named, run_by(process(11, :web), 7)])
  finding = audit(facts_of([service_of(7)], files, running))[0]
  expect finding.verdict() == :ambiguous and finding.cause == :other_user
  expect finding.other_users == named.users

  unknown = Process { ..named, users: none }
  expect audit(facts_of([service_of(7)], files, [unknown]))[0].cause == :unknown_user
}

test "users play no part in who is a worker" {
  master = run_by(process(10, :web), 0)
  running = [master, run_by(worker_of(master, 11), 7)]
  files: List<(Text, PidFile)> = [("web", naming(11))]

  for_root = audit(facts_of([service_of(0)], files, running))[0]
  expect (for_root.verdict(), for_root.cause, for_root.process()) == (:misdirected, :worker, 10)

  // That's so even if its master can't be the service.
  for_worker = facts_of([service_of(7)], files, [run_by(master, each(0, 8)), running[1]])
  expect audit(for_worker)[0].verdict() == :ambiguous
}

// The cause for a file that names process 10, of a service that lists an argument.
fn cause_with_args(shift: Duration, running: [Process], roots: [Pid] = []) -> Cause {
  listed = [Service { ..service("web", :web, ["-x"]), user: 7 }, service("db", :db)]
  audit(facts_of(listed, [("web", naming(10, shift))], running, roots))[0].cause
}

test "another program with the listed arguments is ambiguous, whatever its time, user or tree" {
  running = [run_by(process(10, :shell, 4, ["-x"]), each(7, 8)), process(5, :shell)]
  roots: List<Pid> = each([], [5])
  expect cause_with_args(each(-1h, 0s, 9h), running, roots) == :other_program
}

test "the listed arguments don't make a thread, a launcher or another service an older version" {
  shell = process(10, :shell, args: ["-x"])
  (running, expected): (List<Process>, Cause) = each(
    ([Process { ..shell, is_thread: true }], :stranger),
    ([process(10, :shell, args: ["-y"])], :stranger),
    ([shell, run_by(process(11, :web, 10, ["-x"]), 7)], :launcher),
    ([process(10, :db, args: ["-x"])], :other_service),
  )

  expect cause_with_args(0s, running) == expected
  expect cause_with_args(-1h, running) == :reused
}

test "a service isn't stopped if it may be the successor of a process that's ruled out" {
  worker = run_by(worker_of(process(10, :web), 11), 7)
  successor = each(Process { ..worker, is_fork: false }, Process { ..worker, session: 11 })
  (parents_user, roots): (UserId, List<Pid>) = each((7, [11]), (8, []))
  parent = run_by(process(10, :web), parents_user)
  files: List<(Text, PidFile)> = [("web", each(:absent, naming(9), naming(11)))]

  finding = audit(facts_of([service_of(7)], files, [parent, successor], roots))[0]
  expect finding.verdict() == :ambiguous and finding.matched == :unclear([11])

  // A worker can't be the service, wherever its master is.
  expect audit(facts_of([service_of(7)], [], [parent, worker], roots))[0].verdict() == :stopped
}
