// Clears away the files that repairs have moved aside. No other module deletes a PID file.
import io
import ./folders { folder_of }
import ./pid_files { Fingerprint, Pid, Record, aside_name, undone_name }
import ./procfs
import ./proposals { Correction }

// What a file aside is to this repair.
type Origin =
  | old_record  // It's a service's file, which the plan removes or replaces.
  | leftover    // It's an unlisted file, which the plan removes.
  | draft       // It says just what the plan and the audit agree that its service's file should.
  | unknown

// What a repair knows of the files that it may find aside.
pub type Tidier {
  listed: List<Text>,
  given_up: Map<Fingerprint, Origin>,
  drafts: Set<(Text, Pid)>,  // Each is a place aside, and the number that a draft there holds.
}

// `listed` has the services' files, and `offered` the corrections that an audit proposes now.
pub fn Tidier.new(listed: [Text], planned: [Correction], offered: Set<Correction>) -> Tidier {
  claim every was, origin in result.given_up {
    any correction in planned {
      correction.was == was and (origin is :leftover or listed.has(correction.file))
    }
  }

  claim every (place, pid) in result.drafts {
    any correction in planned {
      offered.has(correction) and is_draft_of(correction, place, pid)
    }
  }

  services_files = Set.of(listed)
  var given_up = Map<Fingerprint, Origin>(), drafts = Set<(Text, Pid)>()
  for correction in planned {
    // A file with two names is a service's if either of them is.
    if correction.was is some(was) {
      edit origin = given_up.get_or_insert(was, :leftover)
      if services_files.has(correction.file) { origin = :old_record }
    }

    if correction.target is some(target) and offered.has(correction) {
      drafts.add((aside_name(correction.file), target.pid))
      drafts.add((undone_name(correction.file), target.pid))
    }
  }

  Tidier { listed, given_up, drafts }
}

fn Tidier.origin_of(self, path: Str, record: Record) -> Origin {
  if @given_up.get(record.fingerprint) is some(origin) { return origin }
  is_draft = record.contents is :number(pid, false) and @drafts.has((Text(path), pid))
  if is_draft { :draft } else { :unknown }
}

// A file aside is spent if no running service would miss it. One may have written it just as it was
// moved, and an older version's plan may give up the file of an unlisted one.
fn is_spent(record: Record, origin: Origin) -> Bool {
  if record.is_open or record.is_locked { return false }

  match (origin, record.contents) {
    (:old_record | :draft, _) | (_, :empty) => true
    (_, :malformed) => false
    (:leftover, :number(pid, _)) => not procfs.may_be_service(pid)
    (:unknown, :number(pid, _)) => not procfs.is_in_use(pid)
  }
}

// Deletes each spent file that's aside in the searched folders, whether this repair or an earlier
// one put it there. Returns the paths of the rest.
pub fn Tidier.clear_aside(self, folder: io.Folder, edit has_changed: Bool) -> List<Text> {
  claim never uses files except [files.read, io.Folder.remove]
  claim before io.Folder.remove(_, path) { is_reserved(path) }

  claim if old has_changed or io.Folder.remove returned _ { has_changed }

  // The repair's audit has already named the folders that we may not search.
  found = folders.search(folder, @listed)
  for one in found.unsearched {
    if one.reason is not :denied { one.warn() }
  }

  var kept = List<Text>()
  for name in found.paths {
    invariant if old has_changed or io.Folder.remove returned _ { has_changed }

    if not pid_files.is_set_aside(name) { continue }
    match pid_files.read_one(folder, name) {
      :absent => {}
      :present(record) if is_spent(record, @origin_of(name, record)) => {
        // One subfolder, which may be someone else's, mustn't hold up the others.
        folder.remove(name, durable: false) catch e {
          if folder_of(name) == "" { fail e }
          kept.push(name)
          continue
        }

        has_changed = true
      }
      else => kept.push(name)
    }
  }

  kept
}

// Whether the last part of the path is a name that a repair keeps for itself.
spec fn is_reserved(path: Str) -> Bool {
  name = if path.find_last('/') is some(slash) { path[slash + 1..] } else { path }
  name.starts_with(".") and (name.ends_with(".pidaudit-aside") or name.ends_with(".pidaudit-undo"))
}

// The correction may leave a file that holds this number at this place.
spec fn is_draft_of(correction: Correction, place: Str, pid: Pid) -> Bool {
  correction.target?.pid == pid
    and (place == aside_name(correction.file) or place == undone_name(correction.file))
}

// Whether the latest look at any file was at this one, and found that no running service would miss
// it: it names no process, it says just what the plan and the audit agree that its service's file
// should, or the plan gives it up. If that one's unlisted, it also has to name no possible service.
pub spec fn was_just_found_spent(
  name: Str,
  listed: [Text],
  planned: [Correction],
  offered: [Correction],
) -> Bool {
  last pid_files.read_one(_, looked_at) returned found
    and looked_at == name
    and found is :present(record)
    and not record.is_open
    and not record.is_locked
    and (record.contents is :empty
      or (any correction in planned {
        correction.was == record.fingerprint and listed.has(correction.file)
      })
      or ((any correction in planned { correction.was == record.fingerprint })
        and record.contents is :number(pid, _)
        and last procfs.may_be_service(pid) returned false)
      or (record.contents is :number(pid, _) and last procfs.is_in_use(pid) returned false)
      or (record.contents is :number(pid, false) and any correction in planned {
        offered.has(correction) and is_draft_of(correction, name, pid)
      }))
}
