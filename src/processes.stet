// What was running at one moment, as plain data. procfs fills it in.
import ./pid_files { Pid }
import ./users { Users }

pub data FileId { device: Int, inode: Int }

// `is_deleted` means that the file has been removed or replaced since the process started it, as
// by an upgrade. `path` is then where it was.
pub data Executable { path: Text, id: FileId, is_deleted: Bool = false }

// A program is hidden from a user who may not inspect its process.
pub type Program = known(Executable) | hidden | kernel

// Hundredths of a second since the boot. Setting the clock doesn't change these.
pub type Ticks = Int where 0 <= it <= 1 << 48

pub data Process {
  pid: Pid,
  // These three are none if that process is outside our PID namespace. A group or a session keeps
  // its leader's number after the leader has exited, and Linux doesn't reuse it meanwhile.
  parent: Pid? = none,
  group: Pid? = none,
  session: Pid? = none,
  start: Ticks = 0,
  name: Text = "",        // The process can choose this, and Linux cuts it to 15 bytes.
  args: List<Text> = [],  // These include the first word, and are empty if they can't be read.
  program: Program = :hidden,
  users: Users? = none,   // These are none if they can't be read, or weren't asked for.
  is_fork: Bool = false,  // It still runs the program that it was forked from.
  // Threads take their numbers from the same pool. A thread's `parent` is its process.
  is_thread: Bool = false,
  is_headless: Bool = false,  // Its main thread has ended, and others run on.
}

pub fn Process.can_be_service(self) -> Bool { not @is_thread and @program is not :kernel }

// Whether it has neither run a program afresh nor left its parent's session.
pub fn Process.is_plain_fork_of(self, parent: Process) -> Bool {
  @is_fork and @session == parent.session
}

pub data Snapshot {
  boot_id: Text,
  booted: Moment,  // This goes by the clock as it's set now.
  now: Moment,
  running: Map<Pid, Process>,  // A process that has exited isn't here, even if it's not yet reaped.
  hidden: Set<Pid> = Set(),    // These numbers are in use, but we may not see by what.
}

pub fn Snapshot.start_time(self, process: Process) -> Moment {
  @booted + Duration.from_ms(process.start * 10)
}

pub fn Snapshot.parent_of(self, process: Process) -> read Process? {
  @running.get(try process.parent)
}
