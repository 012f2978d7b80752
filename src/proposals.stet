// Decides which corrections to offer.
import json { Json }
import ./audit { Finding }
import ./evidence { may_be_right }
import ./leftovers { is_leftover }
import ./listings
import ./matching { Facts }
import ./pid_files { Fingerprint, Pid }
import ./processes { Snapshot, Ticks }
import ./services { Service }

// Within one boot, a number and a start time name just one process.
pub data Target is Json { pid: Pid, start: Ticks }

// `was` is the file that the audit saw, or none if there wasn't one. `target` is the process that
// the file should name, or none to remove the file.
pub data Correction is Json { file: Text, was: Fingerprint?, target: Target? }

// Only the service knows what the other lines of its file should say.
fn may_write(finding: Finding) -> Bool {
  finding.verdict() is :stale | :recycled | :misdirected | :missing and not finding.file.has_more()
}

// A stranger that had the number when the file was written may be a launcher that has yet to start
// the service, or the service itself if its listing is wrong. So its file stays.
fn may_remove(finding: Finding) -> Bool {
  finding.verdict() is :stale | :recycled
    or (finding.verdict() is :misdirected and finding.cause is :other_service)
}

fn removal_of(finding: Finding) -> Correction {
  Correction { file: finding.name, was: finding.file.fingerprint(), target: none }
}

// Returns the correction of a service's file.
pub fn propose(finding: Finding, snapshot: Snapshot) -> Correction? {
  // An ambiguous case is left untouched, as is any file that's right, unreadable or unlisted.
  claim if finding.verdict() is :ambiguous | :live | :unreadable { result is none }
  claim if finding.matched is none | some(:unclear(_)) { result is none }

  // Nor is there a correction for a file whose folder doesn't exist.
  claim if finding.file is :no_folder { result is none }

  // A correction is for the file as the audit saw it, and names the process that was assigned.
  claim if result is some(correction) {
    correction.file == finding.name
      and correction.was == finding.file.fingerprint()
      and correction.target?.pid == finding.process()
  }

  // The start time is what tells that process from a later one with its number.
  claim if result?.target is some(target) {
    snapshot.running.get(target.pid)?.start == target.start
  }

  claim if result is some(correction) { calls_for(finding, correction) }
  claim (result is not none) == needs_correction(finding)

  // Only the service knows who should own its folder, so that's never made.
  if finding.file is :no_folder { return none }

  match try finding.matched {
    :found(pid) if may_write(finding) => {
      process = snapshot.running.get(pid) else panic("the service was found in this snapshot")
      Correction { ..removal_of(finding), target: Target { pid, start: process.start } }
    }
    :not_running if may_remove(finding) => removal_of(finding)
    else => none
  }
}

// The finding is clear, and this is the correction that goes with it.
pub spec fn calls_for(finding: Finding, correction: Correction) -> Bool {
  is_matched = match finding.matched {
    some(:found(pid)) => correction.target?.pid == pid
    some(:not_running) => correction.target is none
    else => false
  }

  is_matched
    and finding.verdict() is :stale | :recycled | :misdirected | :missing
    and finding.file is not :no_folder
    and correction.file == finding.name
    and correction.was == finding.file.fingerprint()
}

// The cases that README.md promises to correct.
spec fn needs_correction(finding: Finding) -> Bool {
  is_found = finding.matched is some(:found(_))
  is_stopped = finding.matched is some(:not_running)
  can_write = is_found and not finding.file.has_more()
  finding.file is not :no_folder and match finding.verdict() {
    :stale | :recycled => can_write or is_stopped
    :misdirected => can_write or (is_stopped and finding.cause is :other_service)
    :missing => can_write
    else => false
  }
}

// The finding is of a leftover, and this is its removal.
pub spec fn clears(facts: Facts, finding: Finding, correction: Correction) -> Bool {
  leftovers.may_be_cleared(facts, finding)
    and correction.file == finding.name
    and correction.was == finding.file.fingerprint()
    and correction.target is none
}

// The corrections are in the findings' order.
pub fn propose_all(findings: [Finding], facts: Facts, remove_unlisted: Bool) -> List<Correction> {
  claim every correction in result {
    any finding in findings {
      calls_for(finding, correction) or (remove_unlisted and clears(facts, finding, correction))
    }
  }

  claim every finding in findings {
    if needs_correction(finding) {
      any correction in result { calls_for(finding, correction) }
    }
  }

  claim every finding in findings {
    if remove_unlisted
        and finding.matched is none
        and finding.verdict() is :stale
        and not finding.file.has_more() {
      any correction in result { clears(facts, finding, correction) }
    }
  }

  findings.filter_map(finding => {
    if remove_unlisted and is_leftover(facts, finding) {
      removal_of(finding)
    } else {
      propose(finding, facts.snapshot)
    }
  })
}

// The service's file is as the correction expects, isn't being written or locked, and doesn't hold
// a number that may be right.
pub spec fn is_expendable(facts: Facts, service: Service, was: Fingerprint?) -> Bool {
  match facts.files.get(service.listing.file) {
    some(:absent) => was is none
    some(:present(record)) => was == record.fingerprint
      and not record.is_open
      and not record.is_locked
      and not (record.contents is :number(pid, _) and may_be_right(facts.snapshot, service, pid))
    else => false
  }
}

// What a correction has to be, in terms of the facts and not of any verdict. It points the file of
// the service at this index at the only process that can be it, or removes it if there's none.
pub spec fn is_harmless_to(facts: Facts, index: Size, correction: Correction) -> Bool {
  some(service) = facts.services.get(index) else return false

  correction.file == service.listing.file
    and is_expendable(facts, service, correction.was)
    and evidence.leaves_only(facts, service, correction.target?.pid)
    and if correction.target is some(target) {
      evidence.singles_out(facts, index, target.pid)
    } else {
      true
    }
}

pub spec fn is_harmless(facts: Facts, correction: Correction) -> Bool {
  every index, service in facts.services {
    if service.listing.file == correction.file { is_harmless_to(facts, index, correction) }
  }
}

// Whatever else is true of it, a file is pointed at no process that isn't its listed user's.
pub proof fn targets_are_their_users(facts: Facts, correction: Correction) {
  require is_harmless(facts, correction)
  claim every service in facts.services {
    if service.listing.file == correction.file
        and service.user is some(user)
        and correction.target is some(target) {
      facts.snapshot.running.get(target.pid)?.users is some(seen)
        and seen.real == user
        and seen.effective == user
    }
  }
}

pub proof fn corrections_are_harmless(facts: Facts) {
  require listings.have_separate_files(facts.services)
  claim every finding in audit.audit(facts) {
    every correction: Correction {
      if calls_for(finding, correction) { is_harmless(facts, correction) }
    }
  }
}

// What a leftover's removal has to be, in terms of the facts and not of any verdict.
pub proof fn leftovers_are_unneeded(facts: Facts, correction: Correction) {
  claim every finding in audit.audit(facts) {
    if clears(facts, finding, correction) {
      evidence.is_unlisted(facts, correction.file)
        and facts.files.get(correction.file) is some(:present(record))
        and correction.was == record.fingerprint
        and not record.is_open
        and not record.is_locked
        and match record.contents {
          :empty => true
          :malformed => false
          :number(pid, has_more) => not has_more
            and evidence.seems_gone(facts, record, pid)
            and not evidence.may_be_any_service(facts.snapshot, pid)
        }
    }
  }
}
