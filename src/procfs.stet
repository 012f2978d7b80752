// Reads the running processes from Linux's /proc.
import file_details
import io
import system
import unix
import ./pid_files { Pid }
import ./processes { Executable, FileId, Process, Program, Snapshot, Ticks }
import ./users { UserId, Users }

// These are PF_FORKNOEXEC and PF_KTHREAD, in the kernel's sched.h.
const fork_flag: u64 = 0x40
const kernel_flag: u64 = 0x20_0000

// What /proc/PID/stat says. `code_address` is where the program's code is mapped.
data Stat { process: Process, has_exited: Bool, code_address: u64 }

// A running thread's folder in /proc, which shows its process's program, arguments and users.
data Thread { folder: Path, code_address: u64 }

type Sighting = running(Process) | gone | hidden

// Returns the field that has this number in proc_pid_stat(5), given the fields after the name.
fn stat_field(fields: [[u8]], number: Int) -> u64? { (try fields.get(number - 3)).to_u64() }

fn parse_stat(pid: Pid, line: [u8]) -> Stat? {
  // The name is in parentheses, and may itself hold any of them, or spaces.
  (before, some(after)) = line.cut_last(')') else return none
  (_, some(name)) = before.cut('(') else return none
  fields = after.words().list()
  state = try fields.first()

  // If only the main thread has ended, the process shows as a zombie while the others run on.
  has_exited = state == "X" or (state == "Z" and (try stat_field(fields, 20)) <= 1)
  flags = try stat_field(fields, 9)
  Stat {
    process: Process {
      pid,
      parent: related_pid(fields, 4),
      group: related_pid(fields, 5),
      session: related_pid(fields, 6),
      start: try Ticks.of(try stat_field(fields, 22)),
      name: system.decode_file_name(name),
      program: if (flags & kernel_flag) != 0 { :kernel } else { :hidden },
      is_fork: (flags & fork_flag) != 0,
      is_headless: state == "Z" and not has_exited,
    },
    has_exited,
    code_address: try stat_field(fields, 26),
  }
}

// Linux writes 0 or -1 for a relative that it can't name.
fn related_pid(fields: [[u8]], number: Int) -> Pid? { Pid.of(try stat_field(fields, number)) }

fn parse_args(cmdline: [u8]) -> List<Text> {
  if cmdline.is_empty() { return [] }
  (cmdline.strip_suffix([0]) else cmdline).split(0).map(arg => system.decode_file_name(arg))
}

// Returns the path of the file that /proc/PID/maps shows at this address.
fn mapped_path(maps: [u8], address: u64) -> Text? {
  for line in maps.split('\n') {
    (range, _) = line.cut(' ')
    (low, some(high)) = range.cut('-') else continue
    if (try low.parse_digits(16)) <= address < (try high.parse_digits(16)) {
      return system.decode_file_name(line[try line.find('/')..])
    }
  }

  none
}

// Returns none if there's no such process.
fn read_stat(pid: Pid) -> Stat? {
  line = io.read("/proc/{pid}/stat") catch e {
    // A process that goes between the open and the read gives ESRCH, which has no reason of its
    // own.
    if e.reason is :missing or not io.exists("/proc/{pid}") { return none }
    fail e
  }

  parse_stat(pid, line) else fail io.error("/proc/{pid}/stat", :invalid)
}

// Returns the main thread, or another if that has ended. An ended one shows no program or
// arguments, and its users are out of date.
fn find_thread(stat: Stat) -> Thread? {
  pid = stat.process.pid
  if not stat.process.is_headless {
    return Thread { folder: "/proc/{pid}", code_address: stat.code_address }
  }

  for name in io.list_names("/proc/{pid}/task") catch _ { [] } {
    folder: Path = "/proc/{pid}/task/{name}"
    line = io.read("{folder}/stat") catch _ { continue }
    if parse_stat(pid, line) is some(thread)
        and not thread.has_exited
        and not thread.process.is_headless {
      return Thread { folder, code_address: thread.code_address }
    }
  }

  none
}

fn read_program(folder: Path, code_address: u64) -> Program {
  // The kernel makes this link, and nobody can plant another in its place.
  link: Path = "{folder}/exe"
  metadata = file_details.metadata(link.any_links(), true) else return :hidden
  id = FileId { device: metadata.device, inode: metadata.inode }

  // A deleted file has no real path, but the memory map remembers the one that it had.
  path = io.real_path(link.any_links()) catch _ {
    mapped = mapped_path(io.read("{folder}/maps"), code_address) else return :hidden
    is_deleted = mapped.ends_with(" (deleted)")
    return :known(Executable { path: mapped.trim_suffix(" (deleted)"), id, is_deleted })
  }

  :known(Executable { path, id })
}

// Returns what follows this label in /proc/PID/status.
fn read_status(folder: Path, label: Str) -> Text? {
  for line in io.read("{folder}/status").split('\n') {
    if line.strip_prefix(label) is some(value) { return value.trim().utf8_lossy() }
  }

  none
}

fn read_users(folder: Path) -> Users? {
  line = try read_status(folder, "Uid:")
  [real, effective, ..] = line.words().list() else return none
  Users { real: try UserId.of(try real.to_int()), effective: try UserId.of(try effective.to_int()) }
}

// Adds the arguments, the program and the users. What can't be read, for whatever reason, is
// unknown, and the audit never counts that as proof.
fn read_details(stat: Stat, with_users: Bool) -> Process {
  some(Thread { folder, code_address }) = find_thread(stat) else return stat.process
  args = parse_args(io.read("{folder}/cmdline") catch _ { [] })
  program = read_program(folder, code_address) catch _ { :hidden }
  users = if with_users {
    read_users(folder) catch _ { none }
  } else {
    none
  }

  Process { ..stat.process, args, program, users }
}

// Returns none if /proc doesn't show us such a process.
fn read_visible_stat(pid: Pid) -> Stat? {
  read_stat(pid) catch io.Error { reason: :denied, .. } { none }
}

// For a process that /proc doesn't show. With hidepid, it leaves out other users' processes.
fn unseen(pid: Pid) -> Sighting {
  if unix.Process.is_alive(pid) { :hidden } else { :gone }
}

fn read_process(pid: Pid, with_users: Bool = false) -> Sighting {
  // A process has gone only if Linux said that its number is free, or that it has exited.
  claim if succeeds and result is :gone {
    last unix.Process.is_alive(pid) returned false
      or (last read_stat(pid) returned seen and seen?.has_exited == true)
  }

  stat = read_visible_stat(pid) else return unseen(pid)
  if stat.has_exited { return :gone }
  if stat.process.program is :kernel { return :running(stat.process) }
  process = read_details(stat, with_users)

  // If the number changed hands meanwhile, the details could describe two processes.
  again = read_visible_stat(pid) else return unseen(pid)
  if again.has_exited { return :gone }
  if again.process.start != process.start { return :hidden }
  :running(process)
}

// Returns the process that this thread belongs to, which may have the same number.
fn read_thread_group(pid: Pid) -> Pid? {
  Pid.of(try (try read_status("/proc/{pid}", "Tgid:")).to_int())
}

// For a number that wasn't seen in /proc's list, so that it may be a thread's or a newer process's.
fn read_process_or_thread(pid: Pid, with_users: Bool = false) -> Sighting {
  sighting = read_process(pid, with_users)
  :running(process) = sighting else return sighting
  owner = (read_thread_group(pid) catch _ { none }) else return :hidden
  if owner == pid {
    sighting
  } else {
    :running(Process { ..process, parent: owner, is_thread: true })
  }
}

// Whether this very process still runs, and not just another with its number.
pub fn is_running(pid: Pid, start: Ticks) -> Bool {
  read_stat(pid) is some(stat) and stat.process.start == start and not stat.has_exited
}

// Whether the process is still this user's. One that was root's may have dropped its privileges.
pub fn is_run_by(pid: Pid, user: UserId) -> Bool {
  stat = read_stat(pid) else return false
  thread = find_thread(stat) else return false
  seen = read_users(thread.folder) catch io.Error { reason: :missing, .. } { none }
  seen == Users { real: user, effective: user }
}

// Whether any process or thread has this number, even one that we may not see.
pub fn is_in_use(pid: Pid) -> Bool {
  claim if succeeds and not result { last read_process(pid) returned :gone }

  read_process(pid) is not :gone
}

// Whether what has this number could be a service, as anything that we may not see could.
pub fn may_be_service(pid: Pid) -> Bool {
  match read_process_or_thread(pid) {
    :running(process) => process.can_be_service()
    :hidden => true
    :gone => false
  }
}

// Reads every process, and whatever else has one of the `named` numbers. Their users take another
// read each, so they have to be asked for.
pub fn read_snapshot(named: [Pid], with_users: Bool = false) -> Snapshot {
  now = Clock.now()
  var snapshot = Snapshot {
    boot_id: io.read_text("/proc/sys/kernel/random/boot_id").trim(),
    booted: now - Duration.from_ms(unix.Process.read_clock(:since_boot) / 1_000_000),
    now,
    running: Map(),
  }

  listed = Set.of(io.list_names("/proc").filter_map(name => Pid.of(try name.parse_digits(10))))
  for pid in listed.union(Set.of(named)) {
    sighting = if listed.has(pid) {
      read_process(pid, with_users)
    } else {
      read_process_or_thread(pid, with_users)
    }

    match sighting {
      :running(process) => snapshot.running[pid] = process
      :hidden => snapshot.hidden.add(pid)
      :gone => {}
    }
  }

  snapshot
}
