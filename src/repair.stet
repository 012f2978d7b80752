// Runs a plan. It's the only way by which PID files are changed.
import error
import io
import ./audit
import ./changes { Outcome, apply, change_file }
import ./folders { folder_of }
import ./pid_files { Fingerprint, Record, aside_name, undone_name }
import ./plan { Plan }
import ./procfs
import ./proposals { Correction }
import ./services
import ./survey

// Anyone who can read the folder can lock it, so we don't wait for ever.
const lock_wait = 30s

// `outcomes` are in the plan's order. `kept` names the files aside that a service may still need.
pub data Summary { outcomes: List<Outcome>, kept: List<Text> }

// Whether the latest look at any file was at this one, and found that no running service would miss
// it: it names no process, it says just what the plan and the audit agree that its service's file
// should, or the plan gives it up. If that one's unlisted, it also has to name no possible service.
spec fn was_just_found_spent(
  name: Str,
  listed: [Text],
  planned: [Correction],
  offered: [Correction],
) -> Bool {
  last pid_files.read_one(_, looked_at) returned found
    and looked_at == name
    and found is :present(record)
    and not record.is_open
    and not record.is_locked
    and (record.contents is :empty
      or (any correction in planned {
        correction.was == record.fingerprint and listed.has(correction.file)
      })
      or ((any correction in planned { correction.was == record.fingerprint })
        and record.contents is :number(pid, _)
        and last procfs.may_be_service(pid) returned false)
      or (record.contents is :number(pid, _) and last procfs.is_in_use(pid) returned false)
      or (record.contents is :number(pid, false) and any correction in planned {
        offered.has(correction)
          and correction.target?.pid == pid
          and (name == aside_name(correction.file) or name == undone_name(correction.file))
      }))
}

// Whether a correction moves files to this name.
fn is_place_for(correction: Correction, name: Str) -> Bool {
  name == aside_name(correction.file) or name == undone_name(correction.file)
}

// The files that the planned corrections remove or replace.
data GivenUp { all: Set<Fingerprint>, listed: Set<Fingerprint> }

// Whether a file that's aside can go. A service may have written it just as it was moved.
fn is_spent(
  name: Str,
  record: Record,
  given_up: GivenUp,
  planned: [Correction],
  offered: [Correction],
) -> Bool {
  if record.is_open or record.is_locked { return false }
  if given_up.listed.has(record.fingerprint) { return true }
  :number(pid, has_more) = record.contents else return record.contents is :empty

  // An older version's plan may give up the file of an unlisted service that's running.
  if given_up.all.has(record.fingerprint) { return not procfs.may_be_service(pid) }

  is_draft = not has_more and planned.any(correction => {
    correction.target?.pid == pid and is_place_for(correction, name) and offered.has(correction)
  })

  is_draft or not procfs.is_in_use(pid)
}

// Whether the last part of the path is a name that a repair keeps for itself.
spec fn is_reserved(path: Str) -> Bool {
  name = if path.find_last('/') is some(slash) { path[slash + 1..] } else { path }
  name.starts_with(".") and (name.ends_with(".pidaudit-aside") or name.ends_with(".pidaudit-undo"))
}

// Removes what has been moved aside in the searched folders, by this repair or by an earlier one,
// and is spent. Returns the paths of the rest. `listed` has the services' files.
fn clear_aside(
  folder: io.Folder,
  listed: [Text],
  planned: [Correction],
  offered: [Correction],
  edit has_changed: Bool,
) -> List<Text> {
  claim never uses files except [files.read, io.Folder.remove]
  claim before io.Folder.remove(_, path) { is_reserved(path) }

  claim if old has_changed or io.Folder.remove returned _ { has_changed }

  // The repair's audit has already named the folders that we may not search.
  found = folders.search(folder, listed)
  for one in found.unsearched {
    if one.reason is not :denied { one.warn() }
  }

  services_files = Set.of(listed)
  given_up = GivenUp {
    all: Set.of(planned.filter_map(correction => correction.was)),
    listed: Set.of(planned.filter_map(correction => {
      if services_files.has(correction.file) { correction.was } else { none }
    })),
  }

  var kept = List<Text>()
  for name in found.paths {
    invariant if old has_changed or io.Folder.remove returned _ { has_changed }

    if not pid_files.is_set_aside(name) { continue }
    match pid_files.read_one(folder, name) {
      :absent => {}
      :present(record) if is_spent(name, record, given_up, planned, offered) => {
        // One subfolder, which may be someone else's, mustn't hold up the others.
        folder.remove(name, durable: false) catch e {
          if folder_of(name) == "" { fail e }
          kept.push(name)
          continue
        }

        has_changed = true
      }
      else => kept.push(name)
    }
  }

  kept
}

// Audits again, and applies each correction that both audits agree on. `has_changed` is set once a
// file has been corrected, deleted or left aside, so that the caller knows even if this then fails.
pub fn repair(folder: io.Folder, saved: Plan, edit has_changed: Bool) -> Summary {
  claim never uses change_file except [apply]
  claim never uses files except [files.read, io.Folder.lock, change_file, clear_aside]

  // A repair changes only what's in the plan, and what its own audit, of the plan's scope and in
  // the same boot, proposes for a file that isn't ambiguous. That's all that
  // `proposals.corrections_are_harmless` and `proposals.leftovers_are_unneeded` ask for.
  claim before survey.survey(_, scope) { scope == saved.scope }
  claim before change_file(_, made) {
    saved.corrections.has(made)
      and last survey.survey(_, _) returned facts
      and facts.snapshot.boot_id == saved.boot_id
      and services.have_separate_files(facts.services)
      and any finding in audit.audit(facts) {
        proposals.calls_for(finding, made)
          or (saved.scope.remove_unlisted and proposals.clears(facts, finding, made))
      }
  }

  // An unlisted file is only ever removed, and only if the plan has that and its audit was asked
  // to.
  claim before change_file(_, made) {
    (any listing in saved.scope.services { listing.file == made.file })
      or (saved.scope.remove_unlisted and saved.corrections.has(made) and made.target is none)
  }

  // It goes by the user of that file's own service.
  claim before change_file(_, made, user) {
    last survey.survey(_, _) returned facts and every service in facts.services {
      if service.listing.file == made.file { service.user == user }
    }
  }

  // Tidying never deletes a service's file.
  claim before io.Folder.remove(_, name) {
    every listing in saved.scope.services { listing.file != name }
  }

  // Nor one that was moved aside, if a running service may still need it.
  claim before io.Folder.remove(_, name) {
    last proposals.propose_all(_, _, _) returned proposed
      and was_just_found_spent(name, saved.scope.files(), saved.corrections, proposed)
  }

  claim if change_file returned :applied or io.Folder.remove returned _ { has_changed }

  _lock = folder.lock(wait: lock_wait)
  if plan.identify(folder) != saved.folder { fail error.other("the plan is for another folder") }

  facts = survey.survey(folder, saved.scope)
  if facts.snapshot.boot_id != saved.boot_id {
    fail error.other("the plan is from another boot or machine, so audit again")
  }

  offered = proposals.propose_all(audit.audit(facts), facts, saved.scope.remove_unlisted)
  listed = saved.scope.files()
  kept = clear_aside(folder, listed, saved.corrections, offered, edit has_changed)
  offered_set = Set.of(offered)
  outcomes: List<Outcome> = saved.corrections.map(correction => {
    if kept.first_where(name => is_place_for(correction, name)) is some(place) {
      return :obstructed(place)
    }

    user = facts.services.first_where(service => service.listing.file == correction.file)?.user
    outcome: Outcome = apply(folder, correction, offered_set, user) catch e {
      :failed("{e.reason}")
    }

    if outcome is :applied | :stranded(_, _) { has_changed = true }
    outcome
  })

  if outcomes.any(outcome => outcome is :stranded(_, _)) { return Summary { outcomes, kept } }

  // The outcomes matter more than the tidying, which the next repair will try again.
  still_kept = clear_aside(folder, listed, saved.corrections, offered, edit has_changed) catch e {
    Log.line("pidaudit: couldn't tidy up: {e}")
    kept
  }

  if still_kept != kept { has_changed = true }
  Summary { outcomes, kept: still_kept }
}
