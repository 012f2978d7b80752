// Decides which unlisted files are left over.
import ./audit { Finding }
import ./evidence
import ./matching { Facts }
import ./pid_files { PidFile }

// Once the clock has been set forward, a running service's own file looks recycled. Names don't
// show whose it is either, since httpd.pid may be apache2's.
fn may_be_own_file(facts: Facts, file: PidFile) -> Bool {
  pid = file.number() else return false
  facts.snapshot.running.get(pid) is some(process) and process.can_be_service()
}

// The file names a process that may be some service, listed or not.
spec fn may_name_a_service(facts: Facts, file: PidFile) -> Bool {
  file.number() is some(pid) and evidence.may_be_any_service(facts.snapshot, pid)
}

// What the verdict has to be for a file to be removed, though it's unlisted.
pub spec fn may_be_cleared(facts: Facts, finding: Finding) -> Bool {
  opaque
  finding.matched is none
    and not finding.file.has_more()
    and (finding.verdict() is :stale
      or (finding.verdict() is :recycled and not may_name_a_service(facts, finding.file)))
}

// Whether no service is listed for the file, and nothing is known to need it.
pub fn is_leftover(facts: Facts, finding: Finding) -> Bool {
  claim if result { may_be_cleared(facts, finding) }

  if finding.matched is not none or finding.file.has_more() { return false }

  match finding.verdict() {
    :stale => true
    :recycled => not may_be_own_file(facts, finding.file)
    else => false
  }
}
