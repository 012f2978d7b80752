import ./examples { facts_of, naming, process, run_by, service, service_of, worker_of }

fn match_web(file: PidFile, running: [Process], roots: [Pid] = []) -> Match {
  match_services(facts_of([service("web", :web)], [("web", file)], running, roots))[0]
}

test "a file picks out its process among identical ones" {
  expect match_web(naming(11), [process(10, :web), process(11, :web)]) == :recorded(11)
  expect match_web(:absent, [process(10, :web), process(11, :web)]) == :unclear([10, 11])
}

test "the number alone isn't enough" {
  expect match_web(naming(10), [process(10, :shell)]) == :not_running
  expect match_web(naming(10), [process(10, :old_web)]) == :unclear([10])
}

test "a process may seem newer than its file by the clock's slack, and no more" {
  running = [process(10, :web), process(11, :web)]
  expect match_web(naming(10, -62s), running) == :recorded(10)
  expect match_web(naming(10, -63s), running) == :unclear([10, 11])
}

test "a file from before the clock was set back still counts" {
  expect match_web(naming(10, 1000h), [process(10, :web)]) == :recorded(10)
}

test "a service is the topmost of its processes" {
  leader = process(10, :web)
  running = [worker_of(leader, 5), leader, worker_of(leader, 12)]
  expect match_web(each(:absent, naming(5)), running) == :found(10)
}

test "an adopted orphan needs its file, and a process outside the trees never counts" {
  supervisor = process(5, :shell)
  expect match_web(naming(10), [supervisor, process(10, :web)], [5]) == :recorded(10)
  expect match_web(:absent, [supervisor, process(10, :web)], [5]) == :unclear([10])
  expect match_web(:absent, [supervisor, process(10, :web, parent: 5)], [5]) == :found(10)
  expect match_web(naming(10), [supervisor, process(10, :web, parent: 4)], [5]) == :not_running
}

test "identical services are told apart only by their files" {
  twins = [service("a", :web), service("b", :web)]
  one = [process(10, :web)]
  two = [process(10, :web), process(11, :web)]
  expect match_services(facts_of(twins, [("a", naming(11)), ("b", naming(10))], two))
    == [:recorded(11), :recorded(10)]
  expect match_services(facts_of(twins, [("a", naming(10)), ("b", naming(10))], one))
    == [:unclear([10]), :unclear([10])]
  expect match_services(facts_of(twins, [], one)) == [:unclear([10]), :unclear([10])]
  expect match_services(facts_of(twins, [("b", naming(10))], one)) == [:not_running, :recorded(10)]

  // 11 could be a second copy of a.
  expect match_services(facts_of(twins, [("a", naming(10))], two))
    == [:recorded(10), :unclear([11])]
}

test "arguments tell services of one program apart" {
  listed = [service("a", :web, ["80"]), service("b", :web, ["81"])]
  running = [process(10, :web, args: ["81"]), process(11, :web, args: ["80"])]
  expect match_services(facts_of(listed, [("a", naming(10))], running)) == [:found(11), :found(10)]
}

test "a process that an unlisted file may rightly name isn't given to a service" {
  web = [service("web", :web)]
  running = [process(10, :web)]
  expect match_services(facts_of(web, [("x.pid", naming(9))], running)) == [:found(10)]

  // The clock may have been set either way since.
  shift = each(0s, -1h, 9h)
  expect match_services(facts_of(web, [("x.pid", naming(10, shift))], running)) == [:unclear([10])]
}

test "a process is a user's if both of its users are, and may be if one is or both are root" {
  (real, effective, expected) = each(
    (7, 7, Match.found(10)),
    (7, 8, :unclear([10])),
    (8, 7, :unclear([10])),
    (0, 7, :unclear([10])),
    (0, 0, :unclear([10])),
    (0, 8, :not_running),
    (8, 0, :not_running),
    (8, 8, :not_running),
  )

  running = [run_by(process(10, :web), real, effective)]
  expect match_services(facts_of([service_of(7)], [], running)) == [expected]
  expect match_web(:absent, running) == :found(10)
}

test "services that differ only by user each get their own process, unless one is root's" {
  running = [run_by(process(10, :web), 7), run_by(process(11, :web), 8)]
  expect match_services(facts_of([service_of(8, "a"), service_of(7, "b")], [], running))
    == [:found(11), :found(10)]

  // Root's may be the other service starting up, until its own file shows whose it is.
  listed = [service_of(0, "a"), service_of(7, "b")]
  with_root = [running[0], run_by(process(11, :web), 0)]
  expect match_services(facts_of(listed, [], with_root)) == [:unclear([11]), :unclear([10, 11])]
  expect match_services(facts_of(listed, [("a", naming(11))], with_root))
    == [:recorded(11), :found(10)]
}

test "a process with the listed arguments and a hidden program may be the service, by any name" {
  listed = [Service { ..service("web", :web, ["-x"]), user: 7 }]
  hidden = run_by(Process { ..process(10, :shell, 4, ["-x"]), program: :hidden }, 7)
  expect match_services(facts_of(listed, [], [hidden])) == [:unclear([10])]

  ruled_out = each(run_by(hidden, 8), Process { ..hidden, args: ["-y"] })
  expect match_services(facts_of(listed, [], [ruled_out])) == [:not_running]
  expect match_services(facts_of(listed, [], [hidden, process(5, :shell)], [5])) == [:not_running]
  expect match_web(:absent, [hidden]) == :not_running

  // It may be just a launcher, such as sudo.
  running = [hidden, run_by(process(11, :web, 10, ["-x"]), 7)]
  expect match_services(facts_of(listed, [], running)) == [:unclear([10, 11])]
  expect match_services(facts_of(listed, [("web", naming(11))], running)) == [:recorded(11)]
}
