// Decides which unlisted files are left over.
import ./audit { Finding }
import ./evidence
import ./folders { name_of }
import ./matching { Facts }
import ./pid_files { PidFile }
import ./processes { Process }

// Only the start of a name is compared, since crond.pid is cron's, and postmaster.pid postgres's.
fn initials(path: Str) -> Text {
  name_of(path).trim_suffix(".pid").first_bytes(3).lower_ascii()
}

// Whether the file or a folder of its path is named like the process, its program or an argument.
fn is_named_for(path: Str, process: Process) -> Bool {
  path.split('/').any(part => {
    wanted = initials(part)
    initials(process.name) == wanted
      or (process.program is :known(program) and initials(program.path) == wanted)
      or process.args.any(arg => initials(arg) == wanted)
  })
}

// Once the clock has been set forward, a running service's own file looks recycled. So the times
// aren't enough if anything else ties the file to the process that it names.
fn may_be_own_file(facts: Facts, finding: Finding) -> Bool {
  pid = finding.file.number() else return false
  process = facts.snapshot.running.get(pid) else return false
  if process.is_thread or process.program is :kernel { return false }

  is_named_for(finding.name, process)
    or facts.services.any(
      service => service.fit(process) is not :no or service.may_hide_in(process)
    )
}

// The file names a process that may be some service, listed or not.
spec fn may_name_a_service(facts: Facts, file: PidFile) -> Bool {
  file.number() is some(pid) and evidence.may_be_any_service(facts.snapshot, pid)
}

// What the verdict has to be for a file to be removed, though it's unlisted.
pub spec fn may_be_cleared(facts: Facts, finding: Finding) -> Bool {
  opaque
  finding.service is none
    and not finding.file.has_more()
    and (finding.verdict() is :stale
      or (finding.verdict() is :recycled and not may_name_a_service(facts, finding.file)))
}

// Whether no service is listed for the file, and nothing is known to need it.
pub fn is_leftover(facts: Facts, finding: Finding) -> Bool {
  claim if result { may_be_cleared(facts, finding) }

  if finding.service is not none or finding.file.has_more() { return false }

  match finding.verdict() {
    :stale => true
    :recycled => not may_be_own_file(facts, finding)
    else => false
  }
}
