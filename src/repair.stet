// Applies a plan. This is the only module that changes PID files.
//
// Services take no lock of ours, and one may write its file just after we've looked at it. So the
// old file is moved aside in one step, looked at again there, and put back if it has changed. No
// move replaces a file, since that one could be newer still.
//
// Nothing is synced, since a PID file means nothing after a power cut.
import error
import file_details
import io
import unix
import ./audit
import ./folders { folder_of, name_of }
import ./pid_files { Fingerprint, PidFile, Record, aside_name, undone_name }
import ./plan { Plan }
import ./procfs
import ./proposals { Correction }
import ./services
import ./survey
import ./users { UserId, root }

// Anyone who can read the folder can lock it, so we don't wait for ever.
const lock_wait = 30s

const pid_file_mode = 0o644

pub type Outcome =
  | applied
  | changed   // The file isn't the one that the audit saw.
  | locked    // It's the same file, but it has been locked since.
  | outdated  // The file is the same, but the processes no longer call for this correction.
  | failed(reason: Text)
  | stranded(place: Text, reason: Text)  // What may be the service's file had to be left there.
  | obstructed(place: Text)              // An earlier repair left a file there, which was kept.

// `outcomes` are in the plan's order. `kept` names the files aside that a service may still need.
pub data Summary { outcomes: List<Outcome>, kept: List<Text> }

// Whether the latest look at any file was at this one, and found it as the audit did, with no known
// writer or lock. This doesn't call `is_unchanged`, since it's there to check that.
spec fn was_just_seen(name: Str, was: Fingerprint?) -> Bool {
  last pid_files.read_one(_, looked_at) returned found and looked_at == name and match found {
    :absent | :no_folder => was is none
    :unreadable(_) => false
    :present(record) => was == record.fingerprint and not record.is_open and not record.is_locked
  }
}

// `was` is none if the audit saw no file.
fn is_unchanged(file: PidFile, was: Fingerprint?) -> Bool {
  match file {
    :absent | :no_folder => was is none
    :unreadable(_) => false
    :present(record) => was == record.fingerprint and not record.is_open and not record.is_locked
  }
}

// For a file that wasn't shown to be unchanged.
fn skipped(file: PidFile) -> Outcome {
  if file is :unreadable(reason) { :failed(reason) } else { :changed }
}

// If a file has turned up in its place, that one is newer still. If one has gone, its service has
// removed it.
fn not_put_back(place: Str, failure: io.Error) -> Outcome {
  if failure.reason is :exists | :missing { :changed } else { :stranded(place, "{failure.reason}") }
}

fn remove(folder: io.Folder, name: Str, was: Fingerprint) -> Outcome {
  aside = aside_name(name)
  folder.rename_new(name, aside, durable: false)
  moved = pid_files.read_one(folder, aside)
  if is_unchanged(moved, was) { return :applied }

  folder.rename_new(aside, name, durable: false) catch e { return not_put_back(aside, e) }
  skipped(moved)
}

// For an old file that had changed. Takes our draft out of its place, and puts back the file that
// belongs there. That's the draft itself, if the service has written it by now.
fn undo_rewrite(folder: io.Folder, name: Str, draft: Fingerprint) -> Outcome {
  aside = aside_name(name)
  undone = undone_name(name)
  folder.rename_new(name, undone, durable: false) catch e { return not_put_back(aside, e) }

  withdrawn = pid_files.read_one(folder, undone)
  newest = if withdrawn is :present(_) and not is_unchanged(withdrawn, draft) {
    undone
  } else {
    aside
  }

  folder.rename_new(newest, name, durable: false) catch e { return not_put_back(newest, e) }

  // What can't be read may be the service's, and newer than what went back.
  if withdrawn is :unreadable(reason) { :stranded(undone, reason) } else { :changed }
}

// For an old file that couldn't be read, and has most likely not changed. This takes one step, so a
// kill can't leave its place empty.
fn swap_back(folder: io.Folder, name: Str, draft: Fingerprint, reason: Str) -> Outcome {
  aside = aside_name(name)
  is_back = folder.swap(aside, name, durable: false) catch e { return not_put_back(aside, e) }
  if is_back and is_unchanged(pid_files.read_one(folder, aside), draft) {
    :failed(reason)
  } else {
    :stranded(aside, reason)
  }
}

fn rewrite(folder: io.Folder, name: Str, was: Fingerprint, text: Str) -> Outcome {
  aside = aside_name(name)
  folder.stage(name, text, at: aside, durable: false)
  staged = pid_files.read_one(folder, aside)
  draft = staged.fingerprint() else return skipped(staged)
  if not folder.swap(aside, name, durable: false) { fail folder.error(name, :unsupported) }
  moved = pid_files.read_one(folder, aside)
  if is_unchanged(moved, was) { return :applied }
  if moved is :unreadable(reason) { return swap_back(folder, name, draft, reason) }
  undo_rewrite(folder, name, draft)
}

// If this user owns the file's folder, leaves a draft aside that has the folder's owner and group.
// The user can put anything under any name there, so the owner is set through the open file.
fn stage_for_owner(folder: io.Folder, path: Str, text: Str, user: UserId) -> Bool {
  claim never uses files except [
    files.read,
    io.Folder.create_new,
    io.File.write_at,
    file_details.set_metadata,
  ]

  claim before io.Folder.create_new(_, name) { name == aside_name(name_of(path)) }
  claim before io.File.write_at(_, at, bytes) { at == 0 and bytes == text.bytes }

  // It gives away only an open file, and only to the user, if that's who owns the folder.
  claim file_details.set_metadata<io.Folder> never called
  claim before file_details.set_metadata(_, below, _, _, _, owner, group) {
    last file_details.metadata_of<io.Folder>(_) returned home
      and below == ""
      and home.user == user
      and owner == user
      and group == home.group
  }

  folder.with_parent(path, (parent, _) => {
    home = file_details.metadata_of(parent)
    if home.user != user { return false }

    draft = parent.create_new(aside_name(name_of(path)), none, mode: pid_file_mode)
    draft.write_at(0, text)
    file_details.set_metadata(draft, user: home.user, group: home.group)
    true
  })
}

// A service that runs as its own user has to be able to write the file at its next start.
fn create(folder: io.Folder, name: Str, text: Str, user: UserId?) {
  if user is some(id) and unix.Process.user() == root and stage_for_owner(folder, name, text, id) {
    folder.rename_new(aside_name(name), name, durable: false)
  } else {
    folder.save_new(name, text, mode: pid_file_mode, durable: false)
  }
}

spec fn is_move_of(name: Str, from: Str, to: Str) -> Bool {
  (from == name and (to == aside_name(name) or to == undone_name(name)))
    or (to == name and (from == aside_name(name) or from == undone_name(name)))
}

spec fn is_text_of(correction: Correction, bytes: [u8]) -> Bool {
  correction.target is some(target) and bytes == "{target.pid}\n".bytes
}

fn change_file(folder: io.Folder, correction: Correction, user: UserId?) -> Outcome {
  // It touches only this file and its places aside, and writes only the target's number. None of
  // these calls destroys a file.
  claim never uses files except [
    files.read,
    io.Folder.rename_new,
    io.Folder.swap,
    io.Folder.stage,
    io.Folder.save_new,
    stage_for_owner,
  ]

  claim before io.Folder.rename_new(_, from, to) { is_move_of(correction.file, from, to) }
  claim before io.Folder.swap(_, from, to) { is_move_of(correction.file, from, to) }
  claim before io.Folder.stage(_, _, bytes, at) {
    at == aside_name(correction.file) and is_text_of(correction, bytes)
  }

  claim before io.Folder.save_new(_, name, bytes) {
    name == correction.file and is_text_of(correction, bytes)
  }

  claim before stage_for_owner(_, path, text, owner) {
    path == correction.file and is_text_of(correction, text.bytes) and user == owner
  }

  // A removal writes nothing.
  claim if correction.target is none {
    io.Folder.stage never called
      and io.Folder.swap never called
      and io.Folder.save_new never called
      and stage_for_owner never called
  }

  // An old file is given up only if it's still unchanged once it has been moved aside.
  claim if succeeds and result is :applied and correction.was is not none {
    was_just_seen(aside_name(correction.file), correction.was)
  }

  Correction { file, was, target } = correction
  match (was, target) {
    (some(seen), none) => remove(folder, file, seen)
    (some(seen), some(process)) => rewrite(folder, file, seen, "{process.pid}\n")
    (none, some(process)) => {
      create(folder, file, "{process.pid}\n", user)
      :applied
    }
    (none, none) => panic("no audit proposes to remove a file that's absent")
  }
}

// `offered` has the corrections that an audit proposes now. `user` is that of the file's service.
fn apply(
  folder: io.Folder,
  correction: Correction,
  offered: Set<Correction>,
  user: UserId? = none,
) -> Outcome {
  // A file found changed since the audit is skipped.
  claim before change_file(_, made) {
    made == correction and offered.has(made) and was_just_seen(made.file, made.was)
  }

  // No file is pointed at a process that was found to have gone.
  claim before change_file(_, made) {
    if made.target is some(target) {
      last procfs.is_running(target.pid, target.start) returned true
    }
  }

  // Nor at one that was found to be no longer its user's.
  claim before change_file(_, made) {
    if made.target is some(target) and user is some(id) {
      last procfs.is_run_by(target.pid, id) returned true
    }
  }

  current = pid_files.read_one(folder, correction.file)
  if current.is_locked() and current.fingerprint() == correction.was { return :locked }
  if not is_unchanged(current, correction.was) { return skipped(current) }
  if not offered.has(correction) { return :outdated }
  if correction.target is some(target) {
    if not procfs.is_running(target.pid, target.start) { return :outdated }
    if user is some(id) and not procfs.is_run_by(target.pid, id) { return :outdated }
  }

  // In a folder that can't be opened, a file could be moved aside, but not tidied away.
  if correction.file.has('/') { _ = folder.subfolder(folder_of(correction.file)) }

  change_file(folder, correction, user) catch io.Error { reason: :exists | :missing | :busy, .. } {
    :changed
  }
}

// Whether the latest look at any file was at this one, and found that no running service would miss
// it: it names no process, it says just what the plan and the audit agree that its service's file
// should, or the plan gives it up. If that one's unlisted, it also has to name no possible service.
spec fn was_just_found_spent(
  name: Str,
  listed: [Text],
  planned: [Correction],
  offered: [Correction],
) -> Bool {
  last pid_files.read_one(_, looked_at) returned found
    and looked_at == name
    and found is :present(record)
    and not record.is_open
    and not record.is_locked
    and (record.contents is :empty
      or (any correction in planned {
        correction.was == record.fingerprint and listed.has(correction.file)
      })
      or ((any correction in planned { correction.was == record.fingerprint })
        and record.contents is :number(pid, _)
        and last procfs.may_be_service(pid) returned false)
      or (record.contents is :number(pid, _) and last procfs.is_in_use(pid) returned false)
      or (record.contents is :number(pid, false) and any correction in planned {
        offered.has(correction)
          and correction.target?.pid == pid
          and (name == aside_name(correction.file) or name == undone_name(correction.file))
      }))
}

// Whether a correction moves files to this name.
fn is_place_for(correction: Correction, name: Str) -> Bool {
  name == aside_name(correction.file) or name == undone_name(correction.file)
}

// The files that the planned corrections remove or replace.
data GivenUp { all: Set<Fingerprint>, listed: Set<Fingerprint> }

// Whether a file that's aside can go. A service may have written it just as it was moved.
fn is_spent(
  name: Str,
  record: Record,
  given_up: GivenUp,
  planned: [Correction],
  offered: [Correction],
) -> Bool {
  if record.is_open or record.is_locked { return false }
  if given_up.listed.has(record.fingerprint) { return true }
  :number(pid, has_more) = record.contents else return record.contents is :empty

  // An older version's plan may give up the file of an unlisted service that's running.
  if given_up.all.has(record.fingerprint) { return not procfs.may_be_service(pid) }

  is_draft = not has_more and planned.any(correction => {
    correction.target?.pid == pid and is_place_for(correction, name) and offered.has(correction)
  })

  is_draft or not procfs.is_in_use(pid)
}

// Whether the last part of the path is a name that a repair keeps for itself.
spec fn is_reserved(path: Str) -> Bool {
  name = if path.find_last('/') is some(slash) { path[slash + 1..] } else { path }
  name.starts_with(".") and (name.ends_with(".pidaudit-aside") or name.ends_with(".pidaudit-undo"))
}

// Removes what has been moved aside in the searched folders, by this repair or by an earlier one,
// and is spent. Returns the paths of the rest. `listed` has the services' files.
fn clear_aside(
  folder: io.Folder,
  listed: [Text],
  planned: [Correction],
  offered: [Correction],
  edit has_changed: Bool,
) -> List<Text> {
  claim never uses files except [files.read, io.Folder.remove]
  claim before io.Folder.remove(_, path) { is_reserved(path) }

  claim if old has_changed or io.Folder.remove returned _ { has_changed }

  // The repair's audit has already named the folders that we may not search.
  found = folders.search(folder, listed)
  for one in found.unsearched {
    if one.reason is not :denied { one.warn() }
  }

  services_files = Set.of(listed)
  given_up = GivenUp {
    all: Set.of(planned.filter_map(correction => correction.was)),
    listed: Set.of(planned.filter_map(correction => {
      if services_files.has(correction.file) { correction.was } else { none }
    })),
  }

  var kept = List<Text>()
  for name in found.paths {
    invariant if old has_changed or io.Folder.remove returned _ { has_changed }

    if not pid_files.is_set_aside(name) { continue }
    match pid_files.read_one(folder, name) {
      :absent => {}
      :present(record) if is_spent(name, record, given_up, planned, offered) => {
        // One subfolder, which may be someone else's, mustn't hold up the others.
        folder.remove(name, durable: false) catch e {
          if folder_of(name) == "" { fail e }
          kept.push(name)
          continue
        }

        has_changed = true
      }
      else => kept.push(name)
    }
  }

  kept
}

// Audits again, and applies each correction that both audits agree on. `has_changed` is set once a
// file has been corrected, deleted or left aside, so that the caller knows even if this then fails.
pub fn repair(folder: io.Folder, saved: Plan, edit has_changed: Bool) -> Summary {
  claim never uses change_file except [apply]
  claim never uses files except [files.read, io.Folder.lock, change_file, clear_aside]

  // A repair changes only what's in the plan, and what its own audit, of the plan's scope and in
  // the same boot, proposes for a file that isn't ambiguous. That's all that
  // `proposals.corrections_are_harmless` and `proposals.leftovers_are_unneeded` ask for.
  claim before survey.survey(_, scope) { scope == saved.scope }
  claim before change_file(_, made) {
    saved.corrections.has(made)
      and last survey.survey(_, _) returned facts
      and facts.snapshot.boot_id == saved.boot_id
      and services.have_separate_files(facts.services)
      and any finding in audit.audit(facts) {
        proposals.calls_for(finding, made)
          or (saved.scope.remove_unlisted and proposals.clears(facts, finding, made))
      }
  }

  // An unlisted file is only ever removed, and only if the plan has that and its audit was asked
  // to.
  claim before change_file(_, made) {
    (any listing in saved.scope.services { listing.file == made.file })
      or (saved.scope.remove_unlisted and saved.corrections.has(made) and made.target is none)
  }

  // It goes by the user of that file's own service.
  claim before change_file(_, made, user) {
    last survey.survey(_, _) returned facts and every service in facts.services {
      if service.listing.file == made.file { service.user == user }
    }
  }

  // Tidying never deletes a service's file.
  claim before io.Folder.remove(_, name) {
    every listing in saved.scope.services { listing.file != name }
  }

  // Nor one that was moved aside, if a running service may still need it.
  claim before io.Folder.remove(_, name) {
    last proposals.propose_all(_, _, _) returned proposed
      and was_just_found_spent(name, saved.scope.files(), saved.corrections, proposed)
  }

  claim if change_file returned :applied or io.Folder.remove returned _ { has_changed }

  _lock = folder.lock(wait: lock_wait)
  if plan.identify(folder) != saved.folder { fail error.other("the plan is for another folder") }

  facts = survey.survey(folder, saved.scope)
  if facts.snapshot.boot_id != saved.boot_id {
    fail error.other("the plan is from another boot or machine, so audit again")
  }

  offered = proposals.propose_all(audit.audit(facts), facts, saved.scope.remove_unlisted)
  listed = saved.scope.files()
  kept = clear_aside(folder, listed, saved.corrections, offered, edit has_changed)
  offered_set = Set.of(offered)
  outcomes: List<Outcome> = saved.corrections.map(correction => {
    if kept.first_where(name => is_place_for(correction, name)) is some(place) {
      return :obstructed(place)
    }

    user = facts.services.first_where(service => service.listing.file == correction.file)?.user
    outcome: Outcome = apply(folder, correction, offered_set, user) catch e {
      :failed("{e.reason}")
    }

    if outcome is :applied | :stranded(_, _) { has_changed = true }
    outcome
  })

  if outcomes.any(outcome => outcome is :stranded(_, _)) { return Summary { outcomes, kept } }

  // The outcomes matter more than the tidying, which the next repair will try again.
  still_kept = clear_aside(folder, listed, saved.corrections, offered, edit has_changed) catch e {
    Log.line("pidaudit: couldn't tidy up: {e}")
    kept
  }

  if still_kept != kept { has_changed = true }
  Summary { outcomes, kept: still_kept }
}
