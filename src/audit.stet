// Gives each file a verdict.
import ./evidence
import ./matching { Facts, Match, Timing }
import ./pid_files { Pid, PidFile, Record }
import ./processes { Process }
import ./promises
import ./services { Service }
import ./users { Users }

// Processes that start within two seconds of each other may be one command, such as a pipeline.
const launch_ticks = 200

pub type Verdict =
  | live
  | stale
  | recycled
  | misdirected
  | missing
  | stopped
  | ambiguous
  | unreadable

// What a file was found to say. Where it holds a number, `phrase` follows that number.
pub table Cause   | verdict: Verdict | phrase: Str {
  confirmed       | :live            | "is the service"
  empty           | :stale           | "is empty"
  exited          | :stale           | "isn't running"
  reused          | :recycled        | "is another process, which started after the file was written"
  worker          | :misdirected     | "is a worker or a thread of the service"
  launcher        | :misdirected     | "is the service's launcher"
  exited_launcher | :misdirected     | "was the service's launcher, and has exited"
  other_service   | :misdirected     | "belongs to another service"
  stranger        | :misdirected     | "isn't the service, but may have been running when the file was written"
  lost            | :missing         | "no file"
  idle            | :stopped         | "no file"
  contested       | :ambiguous       | "fits, but another service's file names it too"
  too_new         | :ambiguous       | "fits, but started after the file was written, unless the clock was changed"
  unidentified    | :ambiguous       | "is newer than the file, unless the clock was changed, but its program can't be read"
  outside         | :ambiguous       | "fits, but is outside the inspected trees"
  other_user      | :ambiguous       | "fits in all but its user"
  unknown_user    | :ambiguous       | "fits, but its user can't be read"
  lookalike       | :ambiguous       | "resembles the service, but its program or arguments can't be confirmed"
  other_program   | :ambiguous       | "has the service's arguments, but runs another program, which may be an older version"
  child           | :ambiguous       | "fits, but so does its parent, so it may be a worker or a successor"
  possible_worker | :ambiguous       | "fits, but may be a worker, since its parent can't be confirmed"
  survivor        | :ambiguous       | "has exited, and the fork that it left may be just a worker"
  hidden          | :ambiguous       | "is in use by a process that we may not inspect"
  undated         | :ambiguous       | "isn't the service, but the file is dated in the future"
  newcomer        | :ambiguous       | "isn't the service, but started after it, so it may be starting a new copy"
  unlisted        | :ambiguous       | "is running, but the number alone proves nothing"
  malformed       | :unreadable      | "doesn't hold a process number"
  unopened        | :unreadable      | "can't be read"
}

pub data Finding {
  name: Text,
  file: PidFile,
  cause: Cause,
  matched: Match?,             // This is none if no service is listed for the file.
  other_users: Users? = none,  // The file names what's like the service, but has these users.
}

// The verdict is the cause's own, unless something puts in doubt what the file ought to say.
pub fn Finding.verdict(self) -> Verdict {
  // A locked file is never called wrong.
  claim if @file is :present(record) and record.is_locked {
    result is :live | :unreadable | :ambiguous
  }

  if @cause.verdict is :live | :unreadable { return @cause.verdict }
  is_in_doubt = @matched is some(:unclear(_)) or @file.is_open() or @file.is_locked()
  if is_in_doubt { :ambiguous } else { @cause.verdict }
}

pub fn Finding.process(self) -> Pid? { (try @matched).process() }

pub fn Finding.needs_attention(self) -> Bool { @verdict() is not :live | :stopped }

// The process that the service was found to be, when its file doesn't show that.
fn found_process(facts: Facts, matched: Match) -> read Process? {
  :found(pid) = matched else return none
  facts.snapshot.running.get(pid)
}

// For a number that no process has.
fn judge_exited(facts: Facts, service: Service, pid: Pid, matched: Match) -> Cause {
  if matched is :unclear([lone]) and facts.may_be_survivor(service, lone) { return :survivor }

  process = found_process(facts, matched) else return :exited
  if process.group == pid or process.session == pid { :exited_launcher } else { :exited }
}

// A child that ran the program afresh, or left the session, may be about to take over.
fn is_worker_of(facts: Facts, process: Process, matched: Match) -> Bool {
  leader = facts.snapshot.parent_of(process) else return false
  process.parent == matched.process() and (process.is_thread or process.is_plain_fork_of(leader))
}

// For a process that is like the service, though the file wasn't accepted as its record.
fn judge_similar(
  facts: Facts,
  service: Service,
  record: Record,
  process: Process,
  matched: Match,
) -> Cause {
  if service.fit(process) is :maybe { return :lookalike }
  if facts.is_subordinate(service, process) {
    return if is_worker_of(facts, process, matched) { :worker } else { :child }
  }

  if service.user_fit(process) is not :yes {
    return if process.users is none { :unknown_user } else { :other_user }
  }

  if facts.trees.place(process.pid) is :outside { return :outside }
  if facts.timing(process, record) is :after_file { return :too_new }
  if facts.may_be_worker(service, process) { :possible_worker } else { :contested }
}

// What a process that isn't like the service may be, before the times are weighed.
type Identity =
  | old_version  // It has the listed arguments, and nothing else explains that.
  | possible     // Its program can't be read, and nothing else rules it out.
  | hidden       // Its program can't be read, but it's a thread or has other arguments.
  | other_service
  | launcher
  | stranger

// `assigned` has the processes that are some service.
fn identify(
  service: Service,
  process: Process,
  found: read Process?,
  assigned: Set<Pid>,
) -> Identity {
  if process.program is :hidden {
    return if service.may_hide_in(process) { :possible } else { :hidden }
  }

  // Another service may share the service's arguments, and a launcher often does, so these are
  // ruled out before an upgrade is suspected.
  if assigned.has(process.pid) { return :other_service }
  if found?.parent == process.pid { return :launcher }
  if process.program is :known(_) and service.lists_args_of(process) {
    :old_version
  } else {
    :stranger
  }
}

// `is_late` means that the process started too long after the service to have come with it. The
// first row that matches wins, so each group is about what the ones above have left.
table foreign_cause(identity: Identity, timing: Timing, is_late: Bool) -> Cause {
  // The clock may have been set forward, so it never condemns what may be the service.
  :old_version         | _           | _     => :other_program
  :possible            | :after_file | _     => :unidentified
  // Anything else that's newer than the file has only inherited its number.
  _                    | :after_file | _     => :reused
  // These two hold even if the file's date says nothing.
  :possible or :hidden | _           | _     => :hidden
  :other_service       | _           | _     => :other_service
  // A stranger or a launcher has to be dated, and mustn't be what may be starting a new copy.
  _                    | :unknown    | _     => :undated
  _                    | _           | true  => :newcomer
  :launcher            | _           | false => :launcher
  :stranger            | _           | false => :stranger
}

// For a process that isn't like the service.
fn judge_foreign(
  facts: Facts,
  service: Service,
  record: Record,
  process: Process,
  found: read Process?,
  assigned: Set<Pid>,
) -> Cause {
  identity = identify(service, process, found, assigned)
  is_late = found is some(running) and process.start - running.start > launch_ticks
  foreign_cause(identity, facts.timing(process, record), is_late)
}

// Judges what's the same for every file, and leaves the rest to `if_running` and `if_exited`.
fn judge_record(
  facts: Facts,
  record: Record,
  if_exited: fn(Pid) -> Cause,
  if_running: fn(Process) -> Cause,
) -> Cause {
  match record.contents {
    :empty => :empty
    :malformed => :malformed
    :number(pid, _) if facts.snapshot.hidden.has(pid) => :hidden
    :number(pid, _) => {
      if facts.snapshot.running.get(pid) is some(process) {
        if_running(process)
      } else {
        if_exited(pid)
      }
    }
  }
}

fn listed_cause(facts: Facts, service: Service, matched: Match, assigned: Set<Pid>) -> Cause {
  if matched is :recorded(_) { return :confirmed }

  match facts.file_of(service) {
    :absent | :no_folder => if matched is :not_running { :idle } else { :lost }
    :unreadable(_) => :unopened
    :present(record) => judge_record(
      facts,
      record,
      pid => judge_exited(facts, service, pid, matched),
      process => {
        if service.fit(process) is :no {
          judge_foreign(facts, service, record, process, found_process(facts, matched), assigned)
        } else {
          judge_similar(facts, service, record, process, matched)
        }
      },
    )
  }
}

fn other_users(facts: Facts, service: Service) -> Users? {
  process = try facts.snapshot.running.get(try facts.file_of(service).number())
  if service.user_fit(process) is :yes or service.fit(process) is :no {
    none
  } else {
    process.users
  }
}

fn judge_listed(facts: Facts, index: Size, matched: Match, assigned: Set<Pid>) -> Finding {
  proved require evidence.supports(facts, index, matched)

  claim result.matched == matched and promises.is_fair_to_listed(facts, index, result)
  claim promises.spares_rival(facts, facts.services[index], result, pid => assigned.has(pid))

  service = facts.services[index]
  Finding {
    name: service.listing.file,
    file: facts.file_of(service),
    cause: listed_cause(facts, service, matched, assigned),
    matched,
    other_users: other_users(facts, service),
  }
}

fn judge_unlisted(facts: Facts, name: Str) -> Finding {
  claim result.name == name and promises.is_fair_to_unlisted(facts, result)

  file = facts.files.get(name) else panic("the name came from these files")
  cause: Cause = match file {
    :absent | :no_folder => :idle
    :unreadable(_) => :unopened
    :present(record) => judge_record(
      facts,
      record,
      _ => :exited,
      process => {
        if facts.timing(process, record) is :after_file { :reused } else { :unlisted }
      },
    )
  }

  Finding { name, file, cause, matched: none }
}

// Returns a finding for each service, in order, and then for each other file.
pub fn audit(facts: Facts) -> List<Finding> {
  claim result.size >= facts.services.size
  claim every i, finding in result {
    if i < facts.services.size {
      promises.is_fair_to_listed(facts, i, finding)
    } else {
      evidence.is_unlisted(facts, finding.name) and promises.is_fair_to_unlisted(facts, finding)
    }
  }

  // No process is assigned to two services.
  claim every i in 0..result.size {
    every j in 0..i {
      result[i].process() is none or result[i].process() != result[j].process()
    }
  }

  claim every i, service in facts.services {
    promises.spares_rival(facts, service, result[i], pid => result.any(one => one.process() == pid))
  }

  matches = matching.match_services(facts)
  assigned = Set.of(matches.filter_map(matched => matched.process()))
  listed = List.filled_by(matches.size, i => judge_listed(facts, i, matches[i], assigned))
  findings = listed + facts.unlisted_files().map(name => judge_unlisted(facts, name))
  prove every i in 0..findings.size { findings[i].matched == matches.get(i) }
  prove every pid in assigned {
    any j in 0..matches.size { matches[j].process() == pid }
  }

  prove every pid in assigned {
    any j in 0..findings.size { findings[j].process() == pid }
  }

  findings
}

// What a crash may have left behind is never called the service, and its file is ambiguous.
pub proof fn no_crash_is_hidden(facts: Facts, pid: Pid) {
  claim every index, finding in audit(facts) {
    if facts.services.get(index) is some(service)
        and evidence.is_contender(facts, service, pid)
        and evidence.may_have_outlived(facts, service, pid) {
      finding.matched is some(:unclear(_)) and finding.verdict() is :ambiguous
    }
  }
}
