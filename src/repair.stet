// Applies a plan. This is the only module that changes PID files.
//
// Nothing here is synced, since a PID file means nothing after a power cut, and a sync between the
// last look at a file and its replacement would give its service time to write it.
import error
import file_changes
import io
import ./audit
import ./pid_files { Fingerprint }
import ./plan { Plan }
import ./procfs
import ./proposals { Correction, Target }
import ./survey

// Anyone who can read the folder can lock it, so we don't wait for ever.
const lock_wait = 30s

const pid_file_mode = 0o644

pub type Outcome =
  | applied
  | changed   // The file isn't the one that the audit saw.
  | outdated  // The file is the same, but the processes no longer call for this correction.
  | failed(reason: Text)

// `was` is none if the audit saw no file.
fn is_unchanged(folder: io.Folder, name: Str, was: Fingerprint?) -> Bool {
  match pid_files.read_one(folder, name) {
    :absent => was is none
    :unreadable(_) => false
    :present(record) => was == record.fingerprint and not record.is_open
  }
}

fn remove(folder: io.Folder, name: Str, was: Fingerprint?) -> Outcome {
  if not is_unchanged(folder, name, was) { return :changed }
  folder.remove(name, durable: false)
  :applied
}

// The new file is written aside first, so that only a rename follows the last look at the old one.
fn write(folder: io.Folder, name: Str, was: Fingerprint?, target: Target) -> Outcome {
  options = file_changes.SaveOptions {
    mode: pid_file_mode,
    overwrite: if was is none { :nothing } else { :read_only },
  }

  file_changes.with_uncommitted_file_in(folder, name, options, draft => {
    if Disk.write_at(draft.file, 0, "{target.pid}\n") is :failed(reason) {
      fail folder.error(name, reason)
    }

    if not procfs.is_running(target.pid, target.start) { return Outcome.outdated }
    if not is_unchanged(folder, name, was) { return Outcome.changed }
    draft.commit_unsynced()
    Outcome.applied
  }) catch io.Error { reason: :exists, .. } {
    :changed
  }
}

// `offered` has the corrections that an audit proposes now.
fn apply(folder: io.Folder, correction: Correction, offered: [Correction]) -> Outcome {
  Correction { file, was, target } = correction
  if not offered.has(correction) {
    return if is_unchanged(folder, file, was) { :outdated } else { :changed }
  }

  if target is some(process) {
    write(folder, file, was, process)
  } else {
    remove(folder, file, was)
  }
}

// Audits again, and applies each correction that both audits agree on. Returns their outcomes in
// the plan's order.
pub fn repair(folder: io.Folder, saved: Plan) -> List<Outcome> {
  _lock = folder.lock(wait: lock_wait)
  if plan.identify(folder) != saved.folder { fail error.other("the plan is for another folder") }

  facts = survey.survey(folder, saved.scope)
  if facts.snapshot.boot_id != saved.boot_id {
    fail error.other("the plan is from another boot or machine, so audit again")
  }

  offered = proposals.propose_all(audit.audit(facts), facts.snapshot)
  saved.corrections.map(correction => apply(folder, correction, offered) catch e {
    :failed("{e.reason}")
  })
}
