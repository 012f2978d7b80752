// Which folders are searched, and what's in them. Paths are relative to FOLDER, which is "".
//
// Each call starts again from FOLDER and follows no link, since a subfolder may be someone else's.
import io
import system

// The folder that a file is in.
pub fn folder_of(path: Str) -> Str {
  if path.find_last('/') is some(slash) { path[..slash] } else { "" }
}

// The file's name in that folder, which is the path's last part.
pub fn name_of(path: Str) -> Str {
  if path.find_last('/') is some(slash) { path[slash + 1..] } else { path }
}

// The path of another name in the same folder.
pub fn beside(path: Str, name: Str) -> Text {
  if path.has('/') { "{folder_of(path)}/{name}" } else { name }
}

pub data Unsearched { folder: Text, reason: system.FsError }

pub fn Unsearched.warn(self) { Log.line("pidaudit: couldn't search {@folder}: {@reason}") }

// `paths` has whatever is in the searched folders, in byte order.
pub data Search { paths: List<Text>, unsearched: List<Unsearched> }

// Searches FOLDER, each folder directly inside it, and each listed file's folder.
pub fn search(top: io.Folder, listed: [Text]) -> Search {
  var paths = top.list_names(), unsearched = List<Unsearched>()
  var subfolders = Set.of(paths)
  for file in listed {
    if folder_of(file) != "" { subfolders.add(folder_of(file)) }
  }

  for folder in subfolders {
    // Once it's open, it can be listed only if it can be entered too.
    names = top.subfolder(folder).list_names() catch e {
      is_folder = e.reason is not :not_folder | :link | :missing
      if is_folder { unsearched.push(Unsearched { folder, reason: e.reason }) }
      continue
    }

    for name in names { paths.push("{folder}/{name}") }
  }

  paths.sort_by(path => system.raw_name_bytes(path))
  Search { paths, unsearched }
}

// The path was looked up, and didn't lead to this file.
spec fn was_other(path: Str, file: io.Stat) -> Bool {
  any io.Folder.stat(_, looked_at) returned entry {
    looked_at == path and (entry?.device != file.device or entry?.inode != file.inode)
  }
}

// Whether this file is in a searched folder, or is a listed one, under any name.
pub fn has_file(top: io.Folder, listed: [Text], file: io.Stat) -> Bool {
  claim if succeeds and not result {
    last search(_, listed) returned found and every path in found.paths { was_other(path, file) }
  }

  for path in search(top, listed).paths {
    if top.stat(path) is some(entry) and entry.is_same_file(file) { return true }
  }

  // A listed file can be read in a folder that can't be listed.
  listed.any(path => {
    entry = top.stat(path) catch io.Error { reason: :denied | :link | :invalid, .. } { none }
    entry is some(found) and found.is_same_file(file)
  })
}
