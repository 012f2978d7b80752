// Decides which process, if any, is each service.
import ./evidence
import ./pid_files { Pid, PidFile, Record }
import ./processes { Process, Snapshot }
import ./services { Fit, Service }
import ./trees { Trees }

// Some disks keep a file's time only to two seconds.
const file_time_precision = 2s

// All that an audit goes by. `clock_slack` is how far the clock may have been set, either way,
// since a file was written.
pub data Facts {
  services: List<Service>,
  files: Map<Text, PidFile>,  // This has an entry for each service's file, even if it's absent.
  snapshot: Snapshot,
  trees: Trees,
  clock_slack: Duration,
}

// When a process started. A file that's dated in the future shows only that the clock was set back.
pub type Timing = before_file | after_file | unknown

pub type Match =
  | recorded(Pid)  // The service's file names it, and the other evidence agrees.
  | found(Pid)     // The file doesn't show it, but only this process can be it.
  | unclear(candidates: List<Pid>)
  | not_running

pub fn Match.process(self) -> Pid? {
  match self {
    :recorded(pid) | :found(pid) => pid
    :unclear(_) | :not_running => none
  }
}

pub fn Facts.timing(self, process: Process, record: Record) -> Timing {
  allowance = @clock_slack + file_time_precision
  if record.written > @snapshot.now + allowance { return :unknown }
  if @snapshot.start_time(process) > record.written + allowance {
    :after_file
  } else {
    :before_file
  }
}

pub fn Facts.file_of(self, service: Service) -> read PidFile {
  @files.get(service.listing.file) else panic("each service's file was read")
}

pub fn Facts.fit(self, service: Service, pid: Pid) -> Fit {
  if @snapshot.running.get(pid) is some(process) { service.full_fit(process) } else { :no }
}

// A service's workers and threads look just like it, so only the topmost of them can be it. Users
// play no part, since a master's often differs from its workers'.
pub fn Facts.is_subordinate(self, service: Service, process: Process) -> Bool {
  claim result == evidence.is_underling(@snapshot, service, process)

  process.is_thread
    or (@snapshot.parent_of(process) is some(parent) and service.fit(parent) is :yes)
}

// Whether the process is a fork in the session of what may be its master, even an unconfirmed one.
pub fn Facts.may_be_worker(self, service: Service, process: Process) -> Bool {
  claim result == evidence.may_be_worker(@snapshot, service, process)

  parent = @snapshot.parent_of(process) else return false
  process.is_plain_fork_of(parent) and service.may_be_master(parent)
}

// A child that isn't a plain fork may be the service, if its parent can't be.
fn Facts.may_be_successor(self, service: Service, process: Process) -> Bool {
  claim result == @may_have_taken_over(service, process)

  pid = process.parent else return false
  parent = @snapshot.running.get(pid) else return false
  if process.is_thread or process.is_plain_fork_of(parent) { return false }
  @trees.place(pid) is :outside or service.user_fit(parent) is :no
}

// The number in the service's file.
pub spec fn Facts.number_for(self, service: Service) -> Pid? {
  some(:present(record)) = @files.get(service.listing.file) else return none
  if record.contents is :number(pid, _) { pid } else { none }
}

// What it takes, besides the number, to show that this process is the service.
pub spec fn Facts.bears_out(self, service: Service, pid: Pid) -> Bool {
  opaque
  some(:present(record)) = @files.get(service.listing.file) else return false
  process = @snapshot.running.get(pid) else return false
  started = @snapshot.booted + Duration.from_ms(process.start * 10)
  allowance = @clock_slack + 2s

  record.contents is :number(number, _)
    and number == pid
    and evidence.is_main_process(@snapshot, service, pid)
    and @trees.place(pid) is not :outside
    and (started <= record.written + allowance or record.written > @snapshot.now + allowance)
}

pub spec fn Facts.is_spoken_for(self, pid: Pid) -> Bool {
  any i in 0..@services.size { @bears_out(@services[i], pid) }
}

// The process ran its program afresh or left the session, so it may have taken over from its
// parent, which the trees or its users rule out.
spec fn Facts.may_have_taken_over(self, service: Service, process: Process) -> Bool {
  not process.is_thread
    and process.parent is some(pid)
    and @snapshot.running.get(pid) is some(parent)
    and (not process.is_fork or process.session != parent.session)
    and (@trees.place(pid) is :outside or not evidence.may_be_users(service, parent))
}

// The process is in the trees and could be the service, and no file shows whose it is.
pub spec fn Facts.is_contender(self, service: Service, pid: Pid) -> Bool {
  @snapshot.running.get(pid) is some(process)
    and evidence.could_be(service, process)
    and (not evidence.is_underling(@snapshot, service, process)
      or @may_have_taken_over(service, process))
    and @trees.place(pid) is not :outside
    and not @is_spoken_for(pid)
}

// With no file to go by, nothing could be the service but this process, or none at all.
pub spec fn Facts.leaves_only(self, service: Service, only: Pid?) -> Bool {
  every pid: Pid {
    if @is_contender(service, pid) { only == pid }
  }
}

// Every file that holds this number is a listed service's.
pub spec fn Facts.is_named_only_by_listed(self, pid: Pid) -> Bool {
  every name, file in @files {
    if file is :present(record) and record.contents is :number(number, _) and number == pid {
      any service in @services { service.listing.file == name }
    }
  }
}

pub spec fn Facts.is_unlisted(self, path: Str) -> Bool {
  every service in @services { service.listing.file != path }
}

// The file's number is free, or its process started after the file by more than the allowance.
pub spec fn Facts.seems_gone(self, record: Record, pid: Pid) -> Bool {
  allowance = @clock_slack + 2s
  not @snapshot.hidden.has(pid)
    and if @snapshot.running.get(pid) is some(holder) {
      @snapshot.booted + Duration.from_ms(holder.start * 10) > record.written + allowance
    } else {
      true
    }
}

// The process that the service's file was written for has gone, and this one may be just what it
// left behind: a fork that doesn't lead its own session.
pub spec fn Facts.may_have_outlived(self, service: Service, pid: Pid) -> Bool {
  some(:present(record)) = @files.get(service.listing.file) else return false
  :number(number, _) = record.contents else return false
  process = @snapshot.running.get(pid) else return false
  allowance = @clock_slack + 2s
  has_gone = if @snapshot.running.get(number) is some(holder) {
    @snapshot.booted + Duration.from_ms(holder.start * 10) > record.written + allowance
      and record.written <= @snapshot.now + allowance
  } else {
    true
  }

  has_gone and not @snapshot.hidden.has(number) and process.is_fork and process.session != pid
}

// The process that the service's file names, if that's something else, which may have written it,
// and which started too long after this one to have come with it. It may yet become the service.
pub spec fn Facts.newcomer(self, service: Service, pid: Pid) -> Pid? {
  opaque
  some(:present(record)) = @files.get(service.listing.file) else return none
  :number(number, _) = record.contents else return none
  named = try @snapshot.running.get(number)
  process = try @snapshot.running.get(pid)
  is_newcomer = not evidence.resembles(service, named)
    and @snapshot.booted + Duration.from_ms(named.start * 10) <= record.written + @clock_slack + 2s
    and (named.start - process.start) * 10 > 2000

  if is_newcomer { named.pid } else { none }
}

// The process that the service's file names, if that may be the service from before an upgrade, and
// isn't the launcher of the one that was found.
pub spec fn Facts.old_version(self, service: Service, matched: Match) -> Pid? {
  opaque
  named = try @snapshot.running.get(try @number_for(service))
  is_launcher = matched is :found(pid) and @snapshot.running.get(pid)?.parent == named.pid
  if evidence.may_be_old_version(service, named) and not is_launcher { named.pid } else { none }
}

// The process is in the trees, runs the service at this index, and couldn't be any other, whether
// that's listed or not. Nor could it be what's left of a crash, or another use of the executable.
pub spec fn Facts.singles_out(self, index: Size, pid: Pid) -> Bool {
  opaque
  some(service) = @services.get(index) else return false
  process = @snapshot.running.get(pid) else return false

  evidence.is_main_process(@snapshot, service, pid)
    and @trees.place(pid) is :inside
    and every i, other in @services { i == index or not evidence.could_be(other, process) }
    and @is_named_only_by_listed(pid)
    and not @may_have_outlived(service, pid)
    and not evidence.may_be_other_applet(service, process)
}

// What each kind of match has to rest on.
pub spec fn Facts.supports(self, index: Size, matched: Match) -> Bool {
  some(service) = @services.get(index) else return false
  match matched {
    :recorded(pid) => @bears_out(service, pid)
    :found(pid) => @singles_out(index, pid) and @leaves_only(service, pid)
    :not_running => @leaves_only(service, none)
    :unclear(_) => true
  }
}

// Returns the number in the service's file, if program, arguments, user, ancestry and times bear it
// out.
fn Facts.confirm(self, service: Service) -> Pid? {
  claim if result is some(pid) { @bears_out(service, pid) and @fit(service, pid) is :yes }

  :present(record) = @file_of(service) else return none
  :number(pid, _) = record.contents else return none
  process = try @snapshot.running.get(pid)
  if service.full_fit(process) is not :yes or @is_subordinate(service, process) { return none }
  if @may_be_worker(service, process) { return none }
  if @trees.place(pid) is :outside or @timing(process, record) is :after_file { return none }
  pid
}

// Returns the processes that could be the service, apart from those that are `taken`.
fn Facts.candidates(self, service: Service, taken: Set<Pid>) -> List<Pid> {
  claim every pid: Pid {
    if @is_contender(service, pid) { taken.has(pid) or result.has(pid) }
  }

  claim every pid in result {
    @snapshot.running.get(pid) is some(process)
      and (not evidence.is_underling(@snapshot, service, process)
        or @may_have_taken_over(service, process))
  }

  @snapshot.running.filter_map((pid, process) => {
    is_candidate = service.full_fit(process) is not :no
      and (not @is_subordinate(service, process) or @may_be_successor(service, process))
      and @trees.place(pid) is not :outside
      and not taken.has(pid)
    if is_candidate { pid } else { none }
  })
}

pub fn Facts.unlisted_files(self) -> List<Text> {
  listed = Set.of(@services.map(service => service.listing.file))
  @files.keys().filter(name => not listed.has(name))
}

// Returns the numbers that may belong to services which we weren't told about. An old file counts
// too, since the clock may have been set forward.
fn Facts.unlisted_numbers(self) -> List<Pid> {
  claim every pid: Pid { result.has(pid) or @is_named_only_by_listed(pid) }

  @unlisted_files().filter_map(name => (try @files.get(name)).number())
}

// Whether the process fits the service at this index, and couldn't be any of the others.
fn Facts.fits_only(self, index: Size, pid: Pid) -> Bool {
  @fit(@services[index], pid) is :yes
    and every other in 0..@services.size { other == index or @fit(@services[other], pid) is :no }
}

// Whether the process may be a worker that outlived the one which the service's file names. A
// daemon that has forked twice looks just the same.
pub fn Facts.may_be_survivor(self, service: Service, pid: Pid) -> Bool {
  claim if @may_have_outlived(service, pid) { result }

  :present(record) = @file_of(service) else return false
  :number(recorded, _) = record.contents else return false
  process = @snapshot.running.get(pid) else return false

  // A process that starts a session starts a group too.
  if not process.is_fork or (process.session == pid and process.group == pid) { return false }
  if @snapshot.hidden.has(recorded) { return false }
  holder = @snapshot.running.get(recorded) else return true
  @timing(holder, record) is :after_file
}

// Returns each service's process, if its file is confirmed and no other file is for the same one.
fn Facts.recorded_processes(self) -> List<Pid?> {
  claim result.size == @services.size
  claim every i in 0..result.size {
    if result[i] is some(pid) {
      @bears_out(@services[i], pid) and @fit(@services[i], pid) is :yes
    }
  }

  claim every i in 0..result.size {
    every j in 0..i { result[i] is none or result[i] != result[j] }
  }

  confirmed = @services.map(service => @confirm(service))
  confirmed.map(pid => if confirmed.count(other => other == pid) == 1 { pid } else { none })
}

// Looks for a service whose file doesn't show where it is.
fn Facts.search(self, index: Size, taken: Set<Pid>, unlisted: [Pid]) -> Match {
  proved require every pid in taken { @is_spoken_for(pid) }
  proved require every pid: Pid { unlisted.has(pid) or @is_named_only_by_listed(pid) }

  claim result is not :recorded(_)
  claim @supports(index, result)
  claim if result is :found(pid) { @fits_only(index, pid) }

  service = @services[index]
  candidates = @candidates(service, taken)
  if candidates.is_empty() { return :not_running }
  [pid] = candidates else return :unclear(candidates)
  prove @leaves_only(service, pid)

  process = @snapshot.running.get(pid) else panic("the candidates are running")
  if @may_be_survivor(service, pid)
      or @is_subordinate(service, process)
      or @may_be_worker(service, process)
      or not service.can_tell_apart(process) {
    return :unclear(candidates)
  }

  // With no file to vouch for it, an adopted orphan could have come from anywhere.
  is_certain = @fits_only(index, pid) and @trees.place(pid) is :inside and not unlisted.has(pid)
  prove if is_certain { evidence.is_main_process(@snapshot, service, pid) }
  prove if is_certain {
    every i, other in @services { i == index or not evidence.could_be(other, process) }
  }

  prove if is_certain { @singles_out(index, pid) }
  if is_certain { :found(pid) } else { :unclear(candidates) }
}

// Returns a match for each service, in order. No match depends on that order.
pub fn match_services(facts: Facts) -> List<Match> {
  claim result.size == facts.services.size
  claim every i, matched in result { facts.supports(i, matched) }
  claim every i in 0..result.size {
    every j in 0..i {
      result[i].process() is none or result[i].process() != result[j].process()
    }
  }

  recorded = facts.recorded_processes()
  taken = Set.of(recorded.filter_map(pid => pid))
  prove every pid in taken {
    any i in 0..recorded.size { recorded[i] == pid }
  }

  prove every pid in taken { facts.is_spoken_for(pid) }
  unlisted = facts.unlisted_numbers()

  var matches = List<Match>()
  for index, named in recorded {
    // A found process fits no other service, and a recorded one fits its own, so they can't clash.
    invariant matches.size == index
    invariant every i, matched in matches { facts.supports(i, matched) }
    invariant every i in 0..index {
      match matches[i] {
        :recorded(pid) => recorded[i] == pid
        :found(pid) => facts.fits_only(i, pid)
        else => true
      }
    }

    matches.push(
      if named is some(pid) { :recorded(pid) } else { facts.search(index, taken, unlisted) }
    )
  }

  matches
}
