// Decides which process, if any, is each service.
import ./evidence
import ./pid_files { Pid, PidFile, Record }
import ./processes { Process, Snapshot }
import ./services { Fit, Service }
import ./trees { Trees }

// Some disks keep a file's time only to two seconds.
const file_time_precision = 2s

// All that an audit goes by. `clock_slack` is how far the clock may have been set, either way,
// since a file was written.
pub data Facts {
  services: List<Service>,
  files: Map<Text, PidFile>,  // This has an entry for each service's file, even if it's absent.
  snapshot: Snapshot,
  trees: Trees,
  clock_slack: Duration,
}

// When a process started. A file that's dated in the future shows only that the clock was set back.
pub type Timing = before_file | after_file | unknown

pub type Match =
  | recorded(Pid)  // The service's file names it, and the other evidence agrees.
  | found(Pid)     // The file doesn't show it, but only this process can be it.
  | unclear(candidates: List<Pid>)
  | not_running

pub fn Match.process(self) -> Pid? {
  match self {
    :recorded(pid) | :found(pid) => pid
    :unclear(_) | :not_running => none
  }
}

pub fn Facts.timing(self, process: Process, record: Record) -> Timing {
  allowance = @clock_slack + file_time_precision
  if record.written > @snapshot.now + allowance { return :unknown }
  if @snapshot.start_time(process) > record.written + allowance {
    :after_file
  } else {
    :before_file
  }
}

pub fn Facts.file_of(self, service: Service) -> read PidFile {
  @files.get(service.listing.file) else panic("each service's file was read")
}

fn Facts.full_fit(self, service: Service, pid: Pid) -> Fit {
  if @snapshot.running.get(pid) is some(process) { service.full_fit(process) } else { :no }
}

// A service's workers and threads look just like it, so only the topmost of them can be it. Users
// play no part, since a master's often differs from its workers'.
pub fn Facts.is_subordinate(self, service: Service, process: Process) -> Bool {
  claim result == evidence.is_underling(@snapshot, service, process)

  process.is_thread
    or (@snapshot.parent_of(process) is some(parent) and service.fit(parent) is :yes)
}

// Whether the process is a fork in the session of what may be its master, even an unconfirmed one.
pub fn Facts.may_be_worker(self, service: Service, process: Process) -> Bool {
  claim result == evidence.may_be_worker(@snapshot, service, process)

  parent = @snapshot.parent_of(process) else return false
  process.is_plain_fork_of(parent) and service.may_be_master(parent)
}

// A child that isn't a plain fork may be the service, if its parent can't be.
fn Facts.may_be_successor(self, service: Service, process: Process) -> Bool {
  claim result == evidence.may_have_taken_over(self, service, process)

  pid = process.parent else return false
  parent = @snapshot.running.get(pid) else return false
  if process.is_thread or process.is_plain_fork_of(parent) { return false }
  @trees.place(pid) is :outside or service.user_fit(parent) is :no
}

// Returns the number in the service's file, if program, arguments, user, ancestry and times bear it
// out.
fn Facts.confirm(self, service: Service) -> Pid? {
  claim if result is some(pid) {
    evidence.bears_out(self, service, pid) and @full_fit(service, pid) is :yes
  }

  :present(record) = @file_of(service) else return none
  :number(pid, _) = record.contents else return none
  process = try @snapshot.running.get(pid)
  if service.full_fit(process) is not :yes or @is_subordinate(service, process) { return none }
  if @may_be_worker(service, process) { return none }
  if @trees.place(pid) is :outside or @timing(process, record) is :after_file { return none }
  pid
}

// Returns the processes that could be the service, apart from those that are `taken`.
fn Facts.candidates(self, service: Service, taken: Set<Pid>) -> List<Pid> {
  claim every pid: Pid {
    if evidence.is_contender(self, service, pid) { taken.has(pid) or result.has(pid) }
  }

  claim every pid in result {
    @snapshot.running.get(pid) is some(process)
      and (not evidence.is_underling(@snapshot, service, process)
        or evidence.may_have_taken_over(self, service, process))
  }

  @snapshot.running.filter_map((pid, process) => {
    is_candidate = service.full_fit(process) is not :no
      and (not @is_subordinate(service, process) or @may_be_successor(service, process))
      and @trees.place(pid) is not :outside
      and not taken.has(pid)
    if is_candidate { pid } else { none }
  })
}

pub fn Facts.unlisted_files(self) -> List<Text> {
  listed = Set.of(@services.map(service => service.listing.file))
  @files.keys().filter(name => not listed.has(name))
}

// Returns the numbers that may belong to services which we weren't told about. An old file counts
// too, since the clock may have been set forward.
fn Facts.unlisted_numbers(self) -> List<Pid> {
  claim every pid: Pid {
    result.has(pid) or evidence.is_named_only_by_listed(self, pid)
  }

  @unlisted_files().filter_map(name => (try @files.get(name)).number())
}

// Whether the process fits the service at this index, and couldn't be any of the others.
fn Facts.fits_only(self, index: Size, pid: Pid) -> Bool {
  claim if result and @snapshot.running.get(pid) is some(process) {
    every i, other in @services { i == index or not evidence.could_be(other, process) }
  }

  @full_fit(@services[index], pid) is :yes and every other in 0..@services.size {
    other == index or @full_fit(@services[other], pid) is :no
  }
}

// Whether the process may be a worker that outlived the one which the service's file names. A
// daemon that has forked twice looks just the same.
pub fn Facts.may_be_survivor(self, service: Service, pid: Pid) -> Bool {
  claim if evidence.may_have_outlived(self, service, pid) { result }

  :present(record) = @file_of(service) else return false
  :number(recorded, _) = record.contents else return false
  process = @snapshot.running.get(pid) else return false

  // A process that starts a session starts a group too.
  if not process.is_fork or (process.session == pid and process.group == pid) { return false }
  if @snapshot.hidden.has(recorded) { return false }
  holder = @snapshot.running.get(recorded) else return true
  @timing(holder, record) is :after_file
}

// Returns each service's process, if its file is confirmed and no other file is for the same one.
fn Facts.recorded_processes(self) -> List<Pid?> {
  claim result.size == @services.size
  claim every i in 0..result.size {
    if result[i] is some(pid) {
      evidence.bears_out(self, @services[i], pid) and @full_fit(@services[i], pid) is :yes
    }
  }

  claim every i in 0..result.size {
    every j in 0..i { result[i] is none or result[i] != result[j] }
  }

  confirmed = @services.map(service => @confirm(service))
  confirmed.map(pid => if confirmed.count(other => other == pid) == 1 { pid } else { none })
}

// Whether a service's one candidate can be taken for it, with no file to vouch for that. An adopted
// orphan can't, since it could have come from anywhere.
fn Facts.is_certain(self, index: Size, pid: Pid, unlisted: [Pid]) -> Bool {
  proved require unlisted.has(pid) or evidence.is_named_only_by_listed(self, pid)
  claim if result { evidence.singles_out(self, index, pid) }

  service = @services[index]
  process = @snapshot.running.get(pid) else panic("the candidates are running")
  not @may_be_survivor(service, pid)
    and not @is_subordinate(service, process)
    and not @may_be_worker(service, process)
    and service.can_tell_apart(process)
    and @fits_only(index, pid)
    and @trees.place(pid) is :inside
    and not unlisted.has(pid)
}

// Looks for a service whose file doesn't show where it is.
fn Facts.search(self, index: Size, taken: Set<Pid>, unlisted: [Pid]) -> Match {
  proved require every pid in taken { evidence.is_spoken_for(self, pid) }
  proved require every pid: Pid {
    unlisted.has(pid) or evidence.is_named_only_by_listed(self, pid)
  }

  claim result is not :recorded(_)
  claim evidence.supports(self, index, result)
  claim if result is :found(pid) { @fits_only(index, pid) }

  service = @services[index]
  candidates = @candidates(service, taken)
  match candidates {
    [] => :not_running
    [pid] if @is_certain(index, pid, unlisted) => :found(pid)
    else => :unclear(candidates)
  }
}

// Returns a match for each service, in order. No match depends on that order.
pub fn match_services(facts: Facts) -> List<Match> {
  claim result.size == facts.services.size
  claim every i, matched in result { evidence.supports(facts, i, matched) }
  claim every i in 0..result.size {
    every j in 0..i {
      result[i].process() is none or result[i].process() != result[j].process()
    }
  }

  recorded = facts.recorded_processes()
  taken = Set.of(recorded.filter_map(pid => pid))
  prove every pid in taken {
    any i in 0..recorded.size { recorded[i] == pid }
  }

  prove every pid in taken { evidence.is_spoken_for(facts, pid) }
  unlisted = facts.unlisted_numbers()

  var matches = List<Match>()
  for index, named in recorded {
    // A found process fits no other service, and a recorded one fits its own, so they can't clash.
    invariant matches.size == index
    invariant every i, matched in matches { evidence.supports(facts, i, matched) }
    invariant every i in 0..index {
      match matches[i] {
        :recorded(pid) => recorded[i] == pid
        :found(pid) => facts.fits_only(i, pid)
        else => true
      }
    }

    matches.push(
      if named is some(pid) { :recorded(pid) } else { facts.search(index, taken, unlisted) }
    )
  }

  matches
}
