// Decides which corrections to offer.
import json { Json }
import ./audit { Finding }
import ./pid_files { Fingerprint, Pid }
import ./processes { Snapshot, Ticks }

// Within one boot, a number and a start time name just one process.
pub data Target is Json { pid: Pid, start: Ticks }

// `was` is the file that the audit saw, or none if there wasn't one. `target` is the process that
// the file should name, or none to remove the file.
pub data Correction is Json { file: Text, was: Fingerprint?, target: Target? }

// Only the service knows what the other lines of its file should say.
fn may_write(finding: Finding) -> Bool {
  finding.verdict() is :stale | :recycled | :misdirected | :missing and not finding.file.has_more()
}

// A stranger that had the number when the file was written may be a launcher that has yet to start
// the service, or the service itself if its listing is wrong. So its file stays.
fn may_remove(finding: Finding) -> Bool {
  finding.verdict() is :stale | :recycled
    or (finding.verdict() is :misdirected and finding.cause is :other_service)
}

pub fn propose(finding: Finding, snapshot: Snapshot) -> Correction? {
  // An ambiguous case is left untouched, as is any file that's right, unreadable or unlisted.
  claim if finding.verdict() is :ambiguous | :live | :unreadable { result is none }
  claim if finding.service is none | some(:unclear(_)) { result is none }

  // A correction is for the file as the audit saw it, and names the process that was assigned.
  claim if result is some(correction) {
    correction.file == finding.name
      and correction.was == finding.file.fingerprint()
      and correction.target?.pid == finding.process()
  }

  removal = Correction { file: finding.name, was: finding.file.fingerprint(), target: none }
  match try finding.service {
    :found(pid) if may_write(finding) => {
      process = snapshot.running.get(pid) else panic("the service was found in this snapshot")
      Correction { ..removal, target: Target { pid, start: process.start } }
    }
    :not_running if may_remove(finding) => removal
    else => none
  }
}

pub fn propose_all(findings: [Finding], snapshot: Snapshot) -> List<Correction> {
  findings.filter_map(finding => propose(finding, snapshot))
}
