// Makes one correction to one PID file.
//
// Services take no lock of ours, and one may write its file just after we've looked at it. So the
// old file is moved aside in one step, looked at again there, and put back if it has changed. No
// move replaces a file, since that one could be newer still. What stays aside is left for tidying.
//
// Nothing is synced, since a PID file means nothing after a power cut.
import file_details
import io
import unix
import ./folders { folder_of, name_of }
import ./pid_files { Fingerprint, PidFile, aside_name, undone_name }
import ./procfs
import ./proposals { Correction }
import ./users { UserId, root }

const pid_file_mode = 0o644

pub type Outcome =
  | applied
  | changed   // The file isn't the one that the audit saw.
  | locked    // It's the same file, but it has been locked since.
  | outdated  // The file is the same, but the processes no longer call for this correction.
  | failed(reason: Text)
  | stranded(place: Text, reason: Text)  // What may be the service's file had to be left there.
  | obstructed(place: Text)              // An earlier repair left a file there, which was kept.

// Whether the latest look at any file was at this one, and found it as the audit did, with no known
// writer or lock. This doesn't call `is_unchanged`, since it's there to check that.
spec fn was_just_seen(name: Str, was: Fingerprint?) -> Bool {
  last pid_files.read_one(_, looked_at) returned found and looked_at == name and match found {
    :absent | :no_folder => was is none
    :unreadable(_) => false
    :present(record) => was == record.fingerprint and not record.is_open and not record.is_locked
  }
}

// `was` is none if the audit saw no file.
fn is_unchanged(file: PidFile, was: Fingerprint?) -> Bool {
  match file {
    :absent | :no_folder => was is none
    :unreadable(_) => false
    :present(record) => was == record.fingerprint and not record.is_open and not record.is_locked
  }
}

// For a file that wasn't shown to be unchanged.
fn skipped(file: PidFile) -> Outcome {
  if file is :unreadable(reason) { :failed(reason) } else { :changed }
}

// If a file has turned up in its place, that one is newer still. If one has gone, its service has
// removed it.
fn not_put_back(place: Str, failure: io.Error) -> Outcome {
  if failure.reason is :exists | :missing { :changed } else { :stranded(place, "{failure.reason}") }
}

fn remove(folder: io.Folder, name: Str, was: Fingerprint) -> Outcome {
  aside = aside_name(name)
  folder.rename_new(name, aside, durable: false)
  moved = pid_files.read_one(folder, aside)
  if is_unchanged(moved, was) { return :applied }

  folder.rename_new(aside, name, durable: false) catch e { return not_put_back(aside, e) }
  skipped(moved)
}

// For an old file that had changed. Takes our draft out of its place, and puts back the file that
// belongs there. That's the draft itself, if the service has written it by now.
fn undo_rewrite(folder: io.Folder, name: Str, draft: Fingerprint) -> Outcome {
  aside = aside_name(name)
  undone = undone_name(name)
  folder.rename_new(name, undone, durable: false) catch e { return not_put_back(aside, e) }

  withdrawn = pid_files.read_one(folder, undone)
  newest = if withdrawn is :present(_) and not is_unchanged(withdrawn, draft) {
    undone
  } else {
    aside
  }

  folder.rename_new(newest, name, durable: false) catch e { return not_put_back(newest, e) }

  // What can't be read may be the service's, and newer than what went back.
  if withdrawn is :unreadable(reason) { :stranded(undone, reason) } else { :changed }
}

// For an old file that couldn't be read, and has most likely not changed. This takes one step, so a
// kill can't leave its place empty.
fn swap_back(folder: io.Folder, name: Str, draft: Fingerprint, reason: Str) -> Outcome {
  aside = aside_name(name)
  is_back = folder.swap(aside, name, durable: false) catch e { return not_put_back(aside, e) }
  if is_back and is_unchanged(pid_files.read_one(folder, aside), draft) {
    :failed(reason)
  } else {
    :stranded(aside, reason)
  }
}

fn rewrite(folder: io.Folder, name: Str, was: Fingerprint, text: Str) -> Outcome {
  aside = aside_name(name)
  folder.stage(name, text, at: aside, durable: false)
  staged = pid_files.read_one(folder, aside)
  draft = staged.fingerprint() else return skipped(staged)
  if not folder.swap(aside, name, durable: false) { fail folder.error(name, :unsupported) }
  moved = pid_files.read_one(folder, aside)
  if is_unchanged(moved, was) { return :applied }
  if moved is :unreadable(reason) { return swap_back(folder, name, draft, reason) }
  undo_rewrite(folder, name, draft)
}

// If this user owns the file's folder, leaves a draft aside that has the folder's owner and group.
// The user can put anything under any name there, so the owner is set through the open file.
fn stage_for_owner(folder: io.Folder, path: Str, text: Str, user: UserId) -> Bool {
  claim never uses files except [
    files.read,
    io.Folder.create_new,
    io.File.write_at,
    file_details.set_metadata,
  ]

  claim before io.Folder.create_new(_, name) { name == aside_name(name_of(path)) }
  claim before io.File.write_at(_, at, bytes) { at == 0 and bytes == text.bytes }

  // It gives away only an open file, and only to the user, if that's who owns the folder.
  claim file_details.set_metadata<io.Folder> never called
  claim before file_details.set_metadata(_, below, _, _, _, owner, group) {
    last file_details.metadata_of<io.Folder>(_) returned home
      and below == ""
      and home.user == user
      and owner == user
      and group == home.group
  }

  folder.with_parent(path, (parent, _) => {
    home = file_details.metadata_of(parent)
    if home.user != user { return false }

    draft = parent.create_new(aside_name(name_of(path)), none, mode: pid_file_mode)
    draft.write_at(0, text)
    file_details.set_metadata(draft, user: home.user, group: home.group)
    true
  })
}

// A service that runs as its own user has to be able to write the file at its next start.
fn create(folder: io.Folder, name: Str, text: Str, user: UserId?) {
  if user is some(id) and unix.Process.user() == root and stage_for_owner(folder, name, text, id) {
    folder.rename_new(aside_name(name), name, durable: false)
  } else {
    folder.save_new(name, text, mode: pid_file_mode, durable: false)
  }
}

spec fn is_move_of(name: Str, from: Str, to: Str) -> Bool {
  (from == name and (to == aside_name(name) or to == undone_name(name)))
    or (to == name and (from == aside_name(name) or from == undone_name(name)))
}

spec fn is_text_of(correction: Correction, bytes: [u8]) -> Bool {
  correction.target is some(target) and bytes == "{target.pid}\n".bytes
}

pub fn change_file(folder: io.Folder, correction: Correction, user: UserId?) -> Outcome {
  // It touches only this file and its places aside, and writes only the target's number. None of
  // these calls destroys a file.
  claim never uses files except [
    files.read,
    io.Folder.rename_new,
    io.Folder.swap,
    io.Folder.stage,
    io.Folder.save_new,
    stage_for_owner,
  ]

  claim before io.Folder.rename_new(_, from, to) { is_move_of(correction.file, from, to) }
  claim before io.Folder.swap(_, from, to) { is_move_of(correction.file, from, to) }
  claim before io.Folder.stage(_, _, bytes, at) {
    at == aside_name(correction.file) and is_text_of(correction, bytes)
  }

  claim before io.Folder.save_new(_, name, bytes) {
    name == correction.file and is_text_of(correction, bytes)
  }

  claim before stage_for_owner(_, path, text, owner) {
    path == correction.file and is_text_of(correction, text.bytes) and user == owner
  }

  // A removal writes nothing.
  claim if correction.target is none {
    io.Folder.stage never called
      and io.Folder.swap never called
      and io.Folder.save_new never called
      and stage_for_owner never called
  }

  // An old file is given up only if it's still unchanged once it has been moved aside.
  claim if succeeds and result is :applied and correction.was is not none {
    was_just_seen(aside_name(correction.file), correction.was)
  }

  Correction { file, was, target } = correction
  match (was, target) {
    (some(seen), none) => remove(folder, file, seen)
    (some(seen), some(process)) => rewrite(folder, file, seen, "{process.pid}\n")
    (none, some(process)) => {
      create(folder, file, "{process.pid}\n", user)
      :applied
    }
    (none, none) => panic("no audit proposes to remove a file that's absent")
  }
}

// `offered` has the corrections that an audit proposes now. `user` is that of the file's service.
pub fn apply(
  folder: io.Folder,
  correction: Correction,
  offered: Set<Correction>,
  user: UserId? = none,
) -> Outcome {
  // A file found changed since the audit is skipped.
  claim before change_file(_, made) {
    made == correction and offered.has(made) and was_just_seen(made.file, made.was)
  }

  // No file is pointed at a process that was found to have gone.
  claim before change_file(_, made) {
    if made.target is some(target) {
      last procfs.is_running(target.pid, target.start) returned true
    }
  }

  // Nor at one that was found to be no longer its user's.
  claim before change_file(_, made) {
    if made.target is some(target) and user is some(id) {
      last procfs.is_run_by(target.pid, id) returned true
    }
  }

  current = pid_files.read_one(folder, correction.file)
  if current.is_locked() and current.fingerprint() == correction.was { return :locked }
  if not is_unchanged(current, correction.was) { return skipped(current) }
  if not offered.has(correction) { return :outdated }
  if correction.target is some(target) {
    if not procfs.is_running(target.pid, target.start) { return :outdated }
    if user is some(id) and not procfs.is_run_by(target.pid, id) { return :outdated }
  }

  // In a folder that can't be opened, a file could be moved aside, but not tidied away.
  if correction.file.has('/') { _ = folder.subfolder(folder_of(correction.file)) }

  change_file(folder, correction, user) catch io.Error { reason: :exists | :missing | :busy, .. } {
    :changed
  }
}
