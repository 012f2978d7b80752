// Builds the facts for a test, and the lines of /proc. In the facts, the machine booted two hours
// ago. Unless a test says otherwise, each process started an hour ago, and each file was written
// then.
import io
import system
import ./matching { Facts }
import ./pid_files { Contents, Fingerprint, Pid, PidFile, Record }
import ./processes { Executable, FileId, Process, Snapshot }
import ./services { Listing, Service }
import ./trees { Trees }
import ./users { UserId, Users }

pub table Binary | path: Str  | inode: Int {
  web            | "/bin/web" | 1
  db             | "/bin/db"  | 2
  shell          | "/bin/sh"  | 3
  old_web        | "/old/web" | 4
}

fn executable(binary: Binary) -> Executable {
  Executable { path: binary.path, id: FileId { device: 1, inode: binary.inode } }
}

fn booted() -> Moment { Moment.from_seconds(1_800_000_000) }

pub fn service(file: Str, binary: Binary, args: [Text] = []) -> Service {
  Service {
    listing: Listing { file, program: binary.path, args },
    real_path: binary.path,
    installed: executable(binary).id,
  }
}

pub fn process(pid: Pid, binary: Binary, parent: Pid = 1, args: [Text] = []) -> Process {
  Process {
    pid,
    parent,
    group: pid,
    session: pid,
    start: 360_000,
    args: [Text(binary.path)] + args,
    program: :known(executable(binary)),
  }
}

// The web service, as this user's.
pub fn service_of(user: UserId, file: Str = "web") -> Service {
  Service { ..service(file, :web), user }
}

// It has one user, unless its effective one is given too.
pub fn run_by(one: Process, real: UserId, effective: UserId? = none) -> Process {
  Process { ..one, users: Users { real, effective: effective else real } }
}

pub fn worker_of(leader: Process, pid: Pid) -> Process {
  Process { ..leader, pid, parent: leader.pid, is_fork: true }
}

// `shift` is how long after the processes' start the file was written.
pub fn holding(
  contents: Contents,
  shift: Duration = 0s,
  is_open: Bool = false,
  is_locked: Bool = false,
) -> PidFile {
  written = booted() + 1h + shift
  time = system.FileTime.of(written)
  fingerprint = Fingerprint {
    device: 1,
    inode: 1,
    size: 0,
    modified: time,
    mode: 0o644,
    user: 0,
    group: 0,
    head: "",
  }

  :present(Record { contents, written, is_open, is_locked, fingerprint })
}

pub fn naming(pid: Pid, shift: Duration = 0s) -> PidFile { holding(:number(pid, false), shift) }

pub fn facts_of(
  listed: [Service],
  files: [(Text, PidFile)],
  running: [Process],
  roots: [Pid] = [],
) -> Facts {
  var all_files = Map.of_pairs(files)
  for one in listed { _ = all_files.get_or_insert(one.listing.file, :absent) }

  snapshot = Snapshot {
    boot_id: "boot",
    booted: booted(),
    now: booted() + 2h,
    running: Map.of(running, one => (one.pid, one)),
  }

  Facts {
    services: listed,
    files: all_files,
    snapshot,
    trees: Trees(snapshot, roots),
    clock_slack: 1m,
  }
}

// What /proc/PID/stat says. This came from a real kernel, and is cut after the last field that's
// read. `start` is in ticks since the boot.
pub fn stat_line(
  pid: Int = 2166,
  name: Str = "cat",
  state: Str = "S",
  parent: Int = 2161,
  group: Int = 2160,
  session: Int = 1528,
  flags: Int = 0x40_0000,
  threads: Int = 1,
  start: Int = 7284,
) -> Text {
  "{pid} ({name}) {state} {parent} {group} {session} 0 -1 {flags} 104 0 0 0 0 0 0 0 20 0 {threads} "
    + "0 {start} 3133440 417 18446744073709551615 94220977360896 94220977380777\n"
}

// What /proc/locks says of a lock on this file.
pub fn lock_line(file: system.Stat) -> Text {
  device = "{(file.device / 256).hex(2)}:{(file.device % 256).hex(2)}"
  "1: FLOCK  ADVISORY  WRITE 20 {device}:{file.inode} 0 EOF\n"
}

// Returns every file below the folder, as in "a/web.pid=10", and every empty folder, as in "b/".
pub fn texts_in(top: Path) -> List<Text> {
  folder = io.Folder.open_to_read(top)
  texts = folder.walk(enter: _ => true).filter_map(entry => {
    if entry.stat.kind is not :folder {
      return "{entry.name}={folder.read_text(entry.name).trim()}"
    }

    if folder.subfolder(entry.name).list_names().is_empty() { "{entry.name}/" } else { none }
  })

  texts.sorted()
}
