// Which processes belong to the trees that the administrator asked to inspect.
//
// When a launcher exits, Linux hands its children to init or to some other ancestor, so following
// parents isn't enough to find all that a tree has started.
import ./pid_files { Pid }
import ./processes { Process, Snapshot }

// `adopted` is for an orphan that the trees could have started, though nothing shows that they did.
pub type Placement = inside | adopted | outside

pub data EmptyTree { root: Pid }

EmptyTree is Shown {
  fn text(self) -> LogLine {
    "process {@root} isn't running, and has left no processes behind"
  }
}

pub type Trees { inside: Set<Pid>, adopted: Set<Pid> }

pub fn Trees.place(self, pid: Pid) -> Placement {
  if @inside.has(pid) { :inside } else if @adopted.has(pid) { :adopted } else { :outside }
}

// For each number, the processes that have it as their parent, or as their group or session.
fn followers(snapshot: Snapshot) -> Map<Pid, List<Pid>> {
  var by_leader = Map<Pid, List<Pid>>()
  for pid, process in snapshot.running {
    for relative in [process.parent, process.group, process.session] {
      if relative is some(leader) { by_leader.get_or_insert(leader, []).push(pid) }
    }
  }

  by_leader
}

// Returns these processes and all that descend from them.
fn descendants(by_leader: Map<Pid, List<Pid>>, roots: [Pid]) -> Set<Pid> {
  var found = Set<Pid>(), waiting = copy roots
  while waiting.pop() is some(pid) {
    if found.has(pid) { continue }
    found.add(pid)
    if by_leader.get(pid) is some(next) { waiting.extend(next) }
  }

  found
}

// Returns the processes above the trees. Any of them may have asked to adopt orphans, and /proc
// doesn't say which.
fn ancestors(snapshot: Snapshot, inside: Set<Pid>) -> Set<Pid> {
  var found = Set<Pid>()
  for pid in inside {
    var next = snapshot.running.get(pid)?.parent
    while next is some(parent) and not inside.has(parent) and not found.has(parent) {
      found.add(parent)
      next = snapshot.running.get(parent)?.parent
    }
  }

  found
}

// A child that shares its parent's session is taken to be the parent's own.
fn may_be_adopted(snapshot: Snapshot, process: Process, above: Set<Pid>) -> Bool {
  parent = process.parent else return false
  if process.is_thread or above.has(process.pid) { return false }
  parent == 1 or (above.has(parent) and snapshot.running.get(parent)?.session != process.session)
}

// With no roots, every process is inside. A root may have exited, if its group or session lives on.
pub fn Trees.new(snapshot: Snapshot, roots: [Pid]) -> Trees {
  if roots.is_empty() {
    return Trees { inside: Set.of(snapshot.running.keys()), adopted: Set() }
  }

  // After a mistyped root, every service would seem to have stopped.
  by_leader = followers(snapshot)
  for root in roots {
    if not snapshot.running.has(root) and not by_leader.has(root) { fail EmptyTree { root } }
  }

  inside = descendants(by_leader, roots)
  above = ancestors(snapshot, inside)

  // A tree can't have started what's older than its root. An exited root's age is unknown.
  earliest =
    roots.map(root => snapshot.running.get(root)?.start else 0).min() else panic("no roots")
  orphans = snapshot.running.filter_map((pid, process) => {
    if process.start >= earliest and may_be_adopted(snapshot, process, above) { pid } else { none }
  })

  Trees { inside, adopted: descendants(by_leader, orphans) }
}
