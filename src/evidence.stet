// What the claims mean by a service's process, in terms of just what was read from the machine.
//
// This repeats some of the code that it judges, on purpose. Nothing here may call that code, or one
// slip would change a claim along with it.
import glob
import system
import ./pid_files { Pid }
import ./processes { Process, Snapshot }
import ./services { Service }

// It runs the installed file, or a deleted one from the same path.
pub spec fn runs_program(service: Service, process: Process) -> Bool {
  :known(program) = process.program else return false
  is_installed_file = service.installed == program.id
  had_its_path = program.path == service.listing.program or program.path == service.real_path
  is_installed_file or (program.is_deleted and had_its_path)
}

pub spec fn has_words(args: [Text], patterns: [Text]) -> Bool {
  any start in 0..=args.size - patterns.size {
    every i in 0..patterns.size { glob.matches_wildcard(patterns[i], args[start + i]) }
  }
}

// It has the service's program and arguments, as the service's workers and threads do too.
pub spec fn is_instance(service: Service, process: Process) -> Bool {
  runs_program(service, process) and has_words(process.args, service.listing.args)
}

// The service lists arguments, and this is a process that has them, whatever it runs or is called.
spec fn has_listed_words(service: Service, process: Process) -> Bool {
  service.listing.args.size > 0
    and not process.is_thread
    and has_words(process.args, service.listing.args)
}

// It has the listed arguments and another program, as the service itself may after an upgrade.
pub spec fn may_be_old_version(service: Service, process: Process) -> Bool {
  has_listed_words(service, process)
    and process.program is :known(_)
    and not runs_program(service, process)
}

spec fn last_part(path: Str) -> Str {
  if path.find_last('/') is some(slash) { path[slash + 1..] } else { path }
}

// Linux keeps 15 bytes of a process's name, even if that splits a character.
spec fn is_called(process: Process, name: Str) -> Bool {
  is_name = if name.first_bytes(15).size == min(name.size, 15) {
    process.name == name.first_bytes(15)
  } else {
    system.raw_name_bytes(process.name) == name.bytes[..15]
  }

  is_name or (process.args.size > 0 and last_part(process.args[0]) == name)
}

spec fn goes_by(process: Process, name: Str) -> Bool {
  is_called(process, name)
    or (process.program is :known(program) and last_part(program.path) == name)
}

// Nothing tells it from whatever else its executable can be: the listing has no arguments, and the
// process isn't called what the listing calls its program.
pub spec fn may_be_other_applet(service: Service, process: Process) -> Bool {
  service.listing.args.size == 0 and not is_called(process, last_part(service.listing.program))
}

// It has the program or at least its name, and no arguments that rule it out.
pub spec fn resembles(service: Service, process: Process) -> Bool {
  has_name = goes_by(process, last_part(service.listing.program))
    or goes_by(process, last_part(service.real_path))

  process.program is not :kernel
    and (runs_program(service, process) or has_name)
    and (process.args.size == 0 or has_words(process.args, service.listing.args))
}

// Its real and effective users are both the service's, or the service has none listed.
pub spec fn is_users(service: Service, process: Process) -> Bool {
  user = service.user else return true
  process.users is some(seen) and seen.real == user and seen.effective == user
}

// Its users don't rule it out: one of them is the service's, both are root, or they're unknown.
pub spec fn may_be_users(service: Service, process: Process) -> Bool {
  user = service.user else return true
  seen = process.users else return true
  seen.real == user or seen.effective == user or (seen.real == 0 and seen.effective == 0)
}

// Its users don't rule it out, and it resembles the service, or has the listed arguments and a
// program that can't be read.
pub spec fn could_be(service: Service, process: Process) -> Bool {
  is_unconfirmed = process.program is :hidden and has_listed_words(service, process)
  (resembles(service, process) or is_unconfirmed) and may_be_users(service, process)
}

// Its program can't be read, and it has no arguments that rule it out. Its name is no evidence
// against it, since a process can choose that.
spec fn is_unidentified(service: Service, process: Process) -> Bool {
  process.program is :hidden
    and not process.is_thread
    and (process.args.size == 0 or has_words(process.args, service.listing.args))
}

// The number is that of a running process, which may be some service, whether that's listed or not.
// A thread can't be, and nor can one of the kernel's.
pub spec fn may_be_any_service(snapshot: Snapshot, pid: Pid) -> Bool {
  snapshot.running.get(pid) is some(process)
    and not process.is_thread
    and process.program is not :kernel
}

// It's a thread, or a child of one of the service's processes, whatever their users are.
pub spec fn is_underling(snapshot: Snapshot, service: Service, process: Process) -> Bool {
  process.is_thread
    or (process.parent is some(pid)
      and snapshot.running.get(pid) is some(parent)
      and is_instance(service, parent))
}

// It may have the service's program and arguments. If its program can't be read, something else has
// to suggest that, or a daemon that init has adopted would pass for init's worker.
spec fn may_be_master(service: Service, process: Process) -> Bool {
  if process.program is :hidden {
    resembles(service, process)
      or has_listed_words(service, process)
      or process.args.size == 0
      or (process.is_headless and service.listing.args.size == 0)
  } else {
    resembles(service, process) and runs_program(service, process)
  }
}

// It's a fork that has stayed in the session of a parent which may be the service.
pub spec fn may_be_worker(snapshot: Snapshot, service: Service, process: Process) -> Bool {
  process.is_fork
    and process.parent is some(pid)
    and snapshot.running.get(pid) is some(parent)
    and parent.session == process.session
    and may_be_master(service, parent)
}

// The number is that of a process which runs the service as its user, and can't be a thread or a
// worker.
pub spec fn is_main_process(snapshot: Snapshot, service: Service, pid: Pid) -> Bool {
  snapshot.running.get(pid) is some(process)
    and is_instance(service, process)
    and is_users(service, process)
    and not is_underling(snapshot, service, process)
    and not may_be_worker(snapshot, service, process)
}

// It's one of the service's threads, or a fork that has stayed in its parent's session. Any other
// child may be a successor.
spec fn is_worker(snapshot: Snapshot, service: Service, process: Process) -> Bool {
  is_plain_fork = process.is_fork
    and process.parent is some(pid)
    and snapshot.running.get(pid) is some(parent)
    and is_instance(service, parent)
    and parent.session == process.session

  is_instance(service, process) and (process.is_thread or is_plain_fork)
}

// Whether the number may be this service's own: it's hidden, or it's a process that could be the
// service, whatever its users are, and isn't known to be one of its threads or workers.
pub spec fn may_be_right(snapshot: Snapshot, service: Service, pid: Pid) -> Bool {
  snapshot.hidden.has(pid)
    or (snapshot.running.get(pid) is some(process)
      and (resembles(service, process) or is_unidentified(service, process))
      and not is_worker(snapshot, service, process))
}
