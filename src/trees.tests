fn process(pid: Pid, parent: Pid?, session: Pid, start: processes.Ticks = 100) -> Process {
  Process { pid, parent, group: session, session, start }
}

// 10 is a user's service manager, and 20 is a supervisor below it.
fn machine(more: [Process]) -> Snapshot {
  base = [process(1, none, 1, 0), process(10, 1, 10, 5), process(20, 10, 20, 50)]
  running = Map.of(base + more, each_one => (each_one.pid, each_one))
  Snapshot { boot_id: "", booted: Moment.epoch(), now: Moment.epoch(), running }
}

test "with no roots, everything is inside" {
  expect Trees(machine([]), []).place(each(1, 10, 20)) == :inside
}

test "a tree has its root's descendants, and not its ancestors or their other children" {
  trees = Trees(machine([process(30, 20, 30), process(31, 30, 30), process(40, 10, 10)]), [20])
  expect trees.place(each(20, 30, 31)) == :inside
  expect trees.place(each(1, 10, 40, 99)) == :outside
}

test "an orphan that kept the tree's session or group is inside" {
  in_group = Process { pid: 32, parent: 1, group: 20, session: 7 }
  trees = Trees(machine([process(30, 1, 20), process(31, 30, 31), in_group]), [20])
  expect trees.place(each(30, 31, 32)) == :inside
}

test "an orphan in a new session is adopted, unless it's older than the tree" {
  orphans = [process(30, 1, 29), process(31, 10, 31), process(32, 31, 31), process(33, 1, 33, 49)]
  trees = Trees(machine(orphans), [20])
  expect trees.place(each(30, 31, 32)) == :adopted
  expect trees.place(33) == :outside
}

test "a root that has exited still names what it left behind" {
  trees = Trees(machine([process(30, 1, 29), process(31, 30, 29)]), [29])
  expect trees.place(each(30, 31)) == :inside
  expect Trees(machine([]), [20, 29]) fails EmptyTree { root: 29 }
}

// /proc isn't read in one instant, so reused numbers can make a loop.
test "a loop of parents does no harm" {
  trees = Trees(machine([process(30, 31, 30), process(31, 30, 30), process(32, 31, 32)]), [32])
  expect trees.place(32) == :inside and trees.place(30) == :outside
}

test "an orphan in a group of its own is inside if it kept the session" {
  job = Process { pid: 32, parent: 1, group: 32, session: 20 }
  expect Trees(machine([job]), [20]).place(32) == :inside
}

test "init may have adopted a process, even one in its own session" {
  expect Trees(machine([process(30, 1, 1)]), [20]).place(30) == :adopted
}

test "an orphan needs to be newer than only the oldest root" {
  running = [process(30, 1, 30, 60), process(40, 10, 40, 70)]
  expect Trees(machine(running), [40, 20]).place(30) == :adopted
}

test "neither a tree's ancestor nor init's thread is an orphan, however new" {
  thread = Process { ..process(33, 1, 1), is_thread: true }
  trees = Trees(machine([process(30, 1, 30), process(31, 30, 31), thread]), [31])
  expect trees.place(each(30, 33)) == :outside
}

// With so few numbers, they make chains and loops.
type Number = Int where 2 <= it <= 7
data Relatives { pid: Number, parent: Number?, group: Number?, session: Number? }

test "what's inside agrees with a plain search" (all: List<Relatives>, root: Number) {
  running = [process(root, none, root)] + all.map(one => {
    Process { pid: one.pid, parent: one.parent, group: one.group, session: one.session }
  })

  snapshot = machine(running)

  // Each pass adds what has a relative inside, and no chain is longer than the list.
  var inside: List<Pid> = [root]
  for _ in running {
    for pid, one in snapshot.running {
      relatives = [one.parent, one.group, one.session].filter_map(relative => relative)
      if relatives.any(relative => inside.has(relative)) { inside.push_unique(pid) }
    }
  }

  trees = Trees(snapshot, [root])
  for pid in snapshot.running.keys() { expect (trees.place(pid) is :inside) == inside.has(pid) }
}
