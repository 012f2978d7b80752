// Runs a plan. It's the only way by which PID files are changed.
import error
import io
import ./audit
import ./changes { Outcome, apply, change_file }
import ./listings
import ./pid_files { aside_name, undone_name }
import ./plan { Plan }
import ./proposals { Correction }
import ./survey
import ./tidying { Tidier, was_just_found_spent }

// Anyone who can read the folder can lock it, so we don't wait for ever.
const lock_wait = 30s

// `outcomes` are in the plan's order. `kept` names the files aside that a service may still need.
pub data Summary { outcomes: List<Outcome>, kept: List<Text> }

// Whether a correction moves files to this name.
fn is_place_for(correction: Correction, name: Str) -> Bool {
  name == aside_name(correction.file) or name == undone_name(correction.file)
}

// Audits again, and applies each correction that both audits agree on. `has_changed` is set once a
// file has been corrected, deleted or left aside, so that the caller knows even if this then fails.
pub fn repair(folder: io.Folder, saved: Plan, edit has_changed: Bool) -> Summary {
  claim never uses change_file except [apply]
  claim never uses files except [files.read, io.Folder.lock, change_file, Tidier.clear_aside]

  // A repair changes only what's in the plan, and what its own audit, of the plan's scope and in
  // the same boot, proposes for a file that isn't ambiguous. That's all that
  // `proposals.corrections_are_harmless` and `proposals.leftovers_are_unneeded` ask for.
  claim before survey.survey(_, scope) { scope == saved.scope }
  claim before change_file(_, made) {
    saved.corrections.has(made)
      and last survey.survey(_, _) returned facts
      and facts.snapshot.boot_id == saved.boot_id
      and listings.have_separate_files(facts.services)
      and any finding in audit.audit(facts) {
        proposals.calls_for(finding, made)
          or (saved.scope.remove_unlisted and proposals.clears(facts, finding, made))
      }
  }

  // An unlisted file is only ever removed, and only if the plan has that and its audit was asked
  // to.
  claim before change_file(_, made) {
    (any listing in saved.scope.services { listing.file == made.file })
      or (saved.scope.remove_unlisted and saved.corrections.has(made) and made.target is none)
  }

  // It goes by the user of that file's own service.
  claim before change_file(_, made, user) {
    last survey.survey(_, _) returned facts and every service in facts.services {
      if service.listing.file == made.file { service.user == user }
    }
  }

  // Tidying never deletes a service's file.
  claim before io.Folder.remove(_, name) {
    every listing in saved.scope.services { listing.file != name }
  }

  // Nor one that was moved aside, if a running service may still need it.
  claim before io.Folder.remove(_, name) {
    last proposals.propose_all(_, _, _) returned proposed
      and was_just_found_spent(name, saved.scope.files(), saved.corrections, proposed)
  }

  claim if change_file returned :applied or io.Folder.remove returned _ { has_changed }

  _lock = folder.lock(wait: lock_wait)
  if plan.identify(folder) != saved.folder { fail error.other("the plan is for another folder") }

  facts = survey.survey(folder, saved.scope)
  if facts.snapshot.boot_id != saved.boot_id {
    fail error.other("the plan is from another boot or machine, so audit again")
  }

  offered = Set.of(proposals.propose_all(audit.audit(facts), facts, saved.scope.remove_unlisted))
  tidier = Tidier(saved.scope.files(), saved.corrections, offered)

  // A repair that was killed may have left files in the places that these corrections need.
  kept = tidier.clear_aside(folder, edit has_changed)
  outcomes: List<Outcome> = saved.corrections.map(correction => {
    if kept.first_where(name => is_place_for(correction, name)) is some(place) {
      return :obstructed(place)
    }

    user = facts.services.first_where(service => service.listing.file == correction.file)?.user
    outcome: Outcome = apply(folder, correction, offered, user) catch e { :failed("{e.reason}") }

    if outcome is :applied | :stranded(_, _) { has_changed = true }
    outcome
  })

  // A stranded file has to stay where the report says that it is.
  if outcomes.any(outcome => outcome is :stranded(_, _)) { return Summary { outcomes, kept } }

  // The corrections only moved the old files aside, so those have yet to be deleted. The outcomes
  // matter more than this tidying, which the next repair will try again.
  still_kept = tidier.clear_aside(folder, edit has_changed) catch e {
    Log.line("pidaudit: couldn't tidy up: {e}")
    kept
  }

  if still_kept != kept { has_changed = true }
  Summary { outcomes, kept: still_kept }
}
