// The terms that the claims use, defined by just what was read from the machine and by what's in
// the trees. First come those about a process, and then those that bring in the files.
//
// This repeats some of the code that it judges, on purpose. Nothing here may call that code, or one
// slip would change a claim along with it.
import glob
import system
import ./matching { Facts, Match }
import ./pid_files { Pid, Record }
import ./processes { Process, Snapshot }
import ./services { Service }

// It runs the installed file, or a deleted one from the same path.
pub spec fn runs_program(service: Service, process: Process) -> Bool {
  :known(program) = process.program else return false
  is_installed_file = service.installed == program.id
  had_its_path = program.path == service.listing.program or program.path == service.real_path
  is_installed_file or (program.is_deleted and had_its_path)
}

pub spec fn has_words(args: [Text], patterns: [Text]) -> Bool {
  any start in 0..=args.size - patterns.size {
    every i in 0..patterns.size { glob.matches_wildcard(patterns[i], args[start + i]) }
  }
}

// It has the service's program and arguments, as the service's workers and threads do too.
pub spec fn is_instance(service: Service, process: Process) -> Bool {
  runs_program(service, process) and has_words(process.args, service.listing.args)
}

// The service lists arguments, and this is a process that has them, whatever it runs or is called.
spec fn has_listed_words(service: Service, process: Process) -> Bool {
  service.listing.args.size > 0
    and not process.is_thread
    and has_words(process.args, service.listing.args)
}

// It has the listed arguments and another program, as the service itself may after an upgrade.
spec fn may_be_old_version(service: Service, process: Process) -> Bool {
  has_listed_words(service, process)
    and process.program is :known(_)
    and not runs_program(service, process)
}

spec fn last_part(path: Str) -> Str {
  if path.find_last('/') is some(slash) { path[slash + 1..] } else { path }
}

// Linux keeps 15 bytes of a process's name, even if that splits a character.
spec fn is_called(process: Process, name: Str) -> Bool {
  is_name = if name.first_bytes(15).size == min(name.size, 15) {
    process.name == name.first_bytes(15)
  } else {
    system.raw_name_bytes(process.name) == name.bytes[..15]
  }

  is_name or (process.args.size > 0 and last_part(process.args[0]) == name)
}

spec fn goes_by(process: Process, name: Str) -> Bool {
  is_called(process, name)
    or (process.program is :known(program) and last_part(program.path) == name)
}

// Nothing tells it from whatever else its executable can be: the listing has no arguments, and the
// process isn't called what the listing calls its program.
pub spec fn may_be_other_applet(service: Service, process: Process) -> Bool {
  service.listing.args.size == 0 and not is_called(process, last_part(service.listing.program))
}

// It has the program or at least its name, and no arguments that rule it out.
pub spec fn resembles(service: Service, process: Process) -> Bool {
  has_name = goes_by(process, last_part(service.listing.program))
    or goes_by(process, last_part(service.real_path))

  process.program is not :kernel
    and (runs_program(service, process) or has_name)
    and (process.args.size == 0 or has_words(process.args, service.listing.args))
}

// Its real and effective users are both the service's, or the service has none listed.
pub spec fn is_users(service: Service, process: Process) -> Bool {
  user = service.user else return true
  process.users is some(seen) and seen.real == user and seen.effective == user
}

// Its users don't rule it out: one of them is the service's, both are root, or they're unknown.
pub spec fn may_be_users(service: Service, process: Process) -> Bool {
  user = service.user else return true
  seen = process.users else return true
  seen.real == user or seen.effective == user or (seen.real == 0 and seen.effective == 0)
}

// Its users don't rule it out, and it resembles the service, or has the listed arguments and a
// program that can't be read.
pub spec fn could_be(service: Service, process: Process) -> Bool {
  is_unconfirmed = process.program is :hidden and has_listed_words(service, process)
  (resembles(service, process) or is_unconfirmed) and may_be_users(service, process)
}

// Its program can't be read, and it has no arguments that rule it out. Its name is no evidence
// against it, since a process can choose that.
spec fn is_unidentified(service: Service, process: Process) -> Bool {
  process.program is :hidden
    and not process.is_thread
    and (process.args.size == 0 or has_words(process.args, service.listing.args))
}

// The number is that of a running process, which may be some service, whether that's listed or not.
// A thread can't be, and nor can one of the kernel's.
pub spec fn may_be_any_service(snapshot: Snapshot, pid: Pid) -> Bool {
  snapshot.running.get(pid) is some(process)
    and not process.is_thread
    and process.program is not :kernel
}

// It's a thread, or a child of one of the service's processes, whatever their users are.
pub spec fn is_underling(snapshot: Snapshot, service: Service, process: Process) -> Bool {
  process.is_thread
    or (process.parent is some(pid)
      and snapshot.running.get(pid) is some(parent)
      and is_instance(service, parent))
}

// It may have the service's program and arguments. If its program can't be read, something else has
// to suggest that, or a daemon that init has adopted would pass for init's worker.
spec fn may_be_master(service: Service, process: Process) -> Bool {
  if process.program is :hidden {
    resembles(service, process)
      or has_listed_words(service, process)
      or process.args.size == 0
      or (process.is_headless and service.listing.args.size == 0)
  } else {
    resembles(service, process) and runs_program(service, process)
  }
}

// It's a fork that has stayed in the session of a parent which may be the service.
pub spec fn may_be_worker(snapshot: Snapshot, service: Service, process: Process) -> Bool {
  process.is_fork
    and process.parent is some(pid)
    and snapshot.running.get(pid) is some(parent)
    and parent.session == process.session
    and may_be_master(service, parent)
}

// The number is that of a process which runs the service as its user, and can't be a thread or a
// worker.
pub spec fn is_main_process(snapshot: Snapshot, service: Service, pid: Pid) -> Bool {
  snapshot.running.get(pid) is some(process)
    and is_instance(service, process)
    and is_users(service, process)
    and not is_underling(snapshot, service, process)
    and not may_be_worker(snapshot, service, process)
}

// It's one of the service's threads, or a fork that has stayed in its parent's session. Any other
// child may be a successor.
spec fn is_worker(snapshot: Snapshot, service: Service, process: Process) -> Bool {
  is_plain_fork = process.is_fork
    and process.parent is some(pid)
    and snapshot.running.get(pid) is some(parent)
    and is_instance(service, parent)
    and parent.session == process.session

  is_instance(service, process) and (process.is_thread or is_plain_fork)
}

// Whether the number may be this service's own: it's hidden, or it's a process that could be the
// service, whatever its users are, and isn't known to be one of its threads or workers.
pub spec fn may_be_right(snapshot: Snapshot, service: Service, pid: Pid) -> Bool {
  snapshot.hidden.has(pid)
    or (snapshot.running.get(pid) is some(process)
      and (resembles(service, process) or is_unidentified(service, process))
      and not is_worker(snapshot, service, process))
}

spec fn record_for(facts: Facts, service: Service) -> Record? {
  if facts.files.get(service.listing.file) is some(:present(record)) { record } else { none }
}

// The number in the service's file.
pub spec fn number_for(facts: Facts, service: Service) -> Pid? {
  if (try record_for(facts, service)).contents is :number(pid, _) { pid } else { none }
}

// How far a file's time may be out.
spec fn allowance(facts: Facts) -> Duration { facts.clock_slack + 2s }

// The process started after the file was written, by more than the allowance.
spec fn started_after(facts: Facts, process: Process, record: Record) -> Bool {
  facts.snapshot.booted + Duration.from_ms(process.start * 10) > record.written + allowance(facts)
}

spec fn is_dated_in_future(facts: Facts, record: Record) -> Bool {
  record.written > facts.snapshot.now + allowance(facts)
}

// What it takes, besides the number, to show that this process is the service.
pub spec fn bears_out(facts: Facts, service: Service, pid: Pid) -> Bool {
  opaque
  record = record_for(facts, service) else return false
  process = facts.snapshot.running.get(pid) else return false

  number_for(facts, service) == pid
    and is_main_process(facts.snapshot, service, pid)
    and facts.trees.place(pid) is not :outside
    and (not started_after(facts, process, record) or is_dated_in_future(facts, record))
}

pub spec fn is_spoken_for(facts: Facts, pid: Pid) -> Bool {
  any i in 0..facts.services.size { bears_out(facts, facts.services[i], pid) }
}

// The process ran its program afresh or left the session, so it may have taken over from its
// parent, which the trees or its users rule out.
pub spec fn may_have_taken_over(facts: Facts, service: Service, process: Process) -> Bool {
  not process.is_thread
    and process.parent is some(pid)
    and facts.snapshot.running.get(pid) is some(parent)
    and (not process.is_fork or process.session != parent.session)
    and (facts.trees.place(pid) is :outside or not may_be_users(service, parent))
}

// The process is in the trees and could be the service, and no file shows whose it is.
pub spec fn is_contender(facts: Facts, service: Service, pid: Pid) -> Bool {
  facts.snapshot.running.get(pid) is some(process)
    and could_be(service, process)
    and (not is_underling(facts.snapshot, service, process)
      or may_have_taken_over(facts, service, process))
    and facts.trees.place(pid) is not :outside
    and not is_spoken_for(facts, pid)
}

// With no file to go by, nothing could be the service but this process, or none at all.
pub spec fn leaves_only(facts: Facts, service: Service, only: Pid?) -> Bool {
  every pid: Pid {
    if is_contender(facts, service, pid) { only == pid }
  }
}

// Every file that holds this number is a listed service's.
pub spec fn is_named_only_by_listed(facts: Facts, pid: Pid) -> Bool {
  every name, file in facts.files {
    if file is :present(record) and record.contents is :number(number, _) and number == pid {
      any service in facts.services { service.listing.file == name }
    }
  }
}

pub spec fn is_unlisted(facts: Facts, path: Str) -> Bool {
  every service in facts.services { service.listing.file != path }
}

// The file's number is free, or its process started after the file by more than the allowance.
pub spec fn seems_gone(facts: Facts, record: Record, pid: Pid) -> Bool {
  if facts.snapshot.hidden.has(pid) { return false }
  holder = facts.snapshot.running.get(pid) else return true
  started_after(facts, holder, record)
}

// The process that the service's file was written for has gone, and this one may be just what it
// left behind: a fork that doesn't lead its own session.
pub spec fn may_have_outlived(facts: Facts, service: Service, pid: Pid) -> Bool {
  record = record_for(facts, service) else return false
  number = number_for(facts, service) else return false
  process = facts.snapshot.running.get(pid) else return false

  seems_gone(facts, record, number)
    and not (facts.snapshot.running.has(number) and is_dated_in_future(facts, record))
    and process.is_fork
    and process.session != pid
}

// It's something else, which may have written the file, and which started too long after the
// service's process to have come with it.
spec fn is_newcomer(
  facts: Facts,
  service: Service,
  record: Record,
  named: Process,
  found: Process,
) -> Bool {
  not resembles(service, named)
    and not started_after(facts, named, record)
    and (named.start - found.start) * 10 > 2000
}

// The process that the service's file names, if that may have been the service before an upgrade,
// or may be about to become it. The launcher of the one that was found isn't taken for an old
// version.
pub spec fn rival(facts: Facts, service: Service, matched: Match) -> Pid? {
  opaque
  record = try record_for(facts, service)
  named = try facts.snapshot.running.get(try number_for(facts, service))
  found = if matched is :found(pid) { facts.snapshot.running.get(pid) } else { none }
  may_have_been = may_be_old_version(service, named) and found?.parent != named.pid
  may_become = found is some(process) and is_newcomer(facts, service, record, named, process)
  if may_have_been or may_become { named.pid } else { none }
}

// The process is in the trees, runs the service at this index, and couldn't be any other, whether
// that's listed or not. Nor could it be what's left of a crash, or another use of the executable.
pub spec fn singles_out(facts: Facts, index: Size, pid: Pid) -> Bool {
  opaque
  some(service) = facts.services.get(index) else return false
  process = facts.snapshot.running.get(pid) else return false

  is_main_process(facts.snapshot, service, pid)
    and facts.trees.place(pid) is :inside
    and every i, other in facts.services { i == index or not could_be(other, process) }
    and is_named_only_by_listed(facts, pid)
    and not may_have_outlived(facts, service, pid)
    and not may_be_other_applet(service, process)
}

// What each kind of match has to rest on.
pub spec fn supports(facts: Facts, index: Size, matched: Match) -> Bool {
  some(service) = facts.services.get(index) else return false
  match matched {
    :recorded(pid) => bears_out(facts, service, pid)
    :found(pid) => singles_out(facts, index, pid) and leaves_only(facts, service, pid)
    :not_running => leaves_only(facts, service, none)
    :unclear(_) => true
  }
}
