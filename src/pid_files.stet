// Reads a folder of PID files, without following links or opening anything but regular files.
import file_details
import io
import json { Json }
import system
import ./folders { beside, folder_of, name_of }
import ./locks { Locks, read_locks }

// Linux gives out no higher number than this, whatever its pid_max is set to.
pub const max_pid = 4_194_304
pub type Pid = Int where 1 <= it <= max_pid

// The number is on the first line, so a large file that's misnamed needn't be read whole.
const head_bytes = 4096

const aside_suffix = ".pidaudit-aside"
const undone_suffix = ".pidaudit-undo"

// Where a repair moves a file that it removes or replaces.
pub fn aside_name(path: Str) -> Text { beside(path, ".{name_of(path)}{aside_suffix}") }

// Where it moves its own draft, if it has to take that back.
pub fn undone_name(path: Str) -> Text { beside(path, ".{name_of(path)}{undone_suffix}") }

pub fn is_set_aside(path: Str) -> Bool {
  name = name_of(path)
  name.starts_with(".") and (name.ends_with(aside_suffix) or name.ends_with(undone_suffix))
}

// `has_more` means that other lines follow the number, as in PostgreSQL's postmaster.pid.
pub type Contents = number(pid: Pid, has_more: Bool) | empty | malformed

// What has to be the same for a file to count as unchanged. The time alone would miss an edit
// within one tick of the disk's clock, and the bytes alone would miss a service that restarted
// under the same number. The inode's time of change is left out, since a repair's own moves set it.
pub data Fingerprint is Json {
  device: Int,
  inode: Int,
  size: Int,
  modified: system.FileTime,
  mode: Int,
  user: Int,
  group: Int,
  head: Text,
}

pub data Record {
  contents: Contents,
  written: Moment,
  is_open: Bool,    // Some process is known to have the file open for writing.
  is_locked: Bool,  // Some process is known to hold a lock on it.
  fingerprint: Fingerprint,
}

// `no_folder` is for a listed file that's absent along with its folder.
pub type PidFile = absent | no_folder | unreadable(reason: Text) | present(Record)

// Returns the number that the file holds, if it holds one.
pub fn PidFile.number(self) -> Pid? {
  if self is :present(record) and record.contents is :number(pid, _) { pid } else { none }
}

pub fn PidFile.is_open(self) -> Bool { self is :present(record) and record.is_open }

pub fn PidFile.is_locked(self) -> Bool { self is :present(record) and record.is_locked }

pub fn PidFile.has_more(self) -> Bool {
  self is :present(record) and record.contents is :number(_, true)
}

pub fn PidFile.fingerprint(self) -> Fingerprint? {
  if self is :present(record) { record.fingerprint } else { none }
}

// `is_whole` is false if the file goes on after `head`.
fn parse(head: [u8], is_whole: Bool) -> Contents {
  if is_whole and head.trim().is_empty() { return :empty }

  (line, rest) = head.cut('\n')
  if rest is none and not is_whole { return :malformed }

  // Only digits will do. To kill(2), 0 and negative numbers mean whole groups of processes.
  number = line.trim().parse_digits(10) else return :malformed
  pid = Pid.of(number) else return :malformed
  :number(pid, not is_whole or (rest is some(more) and not more.trim().is_empty()))
}

// In a folder that can be entered but not listed, the file can be read, though this can't be asked.
fn has_known_writer(folder: io.Folder, name: Str) -> Bool {
  (folder.is_open_for_writing(name) catch io.Error { reason: :denied, .. } { none }) == true
}

spec fn was_denied_writers(name: Str) -> Bool {
  any io.Folder.is_open_for_writing(_, asked) failed e { asked == name and e.reason is :denied }
}

fn read_record(folder: io.Folder, name: Str, held: Locks) -> Record {
  // Writers are looked for first, so that one who has closed the file is seen in what's read.
  claim before io.Folder.open(_, opened) {
    opened == name
      and (io.Folder.is_open_for_writing(_, name) returned _ or was_denied_writers(name))
  }

  // The metadata is read before the bytes, so that a write in between shows up later as a change.
  claim before io.File.read_with { file_details.metadata_of<io.File> returned _ }

  // The record has what the system said, with nothing left out.
  claim if succeeds {
    (last io.Folder.is_open_for_writing(_, _) returned answer
        and result.is_open == (answer == true))
      or (was_denied_writers(name) and not result.is_open)
  }

  claim if succeeds {
    last file_details.metadata_of<io.File>(_) returned seen
      and result.fingerprint.device == seen.device
      and result.fingerprint.inode == seen.inode
      and result.fingerprint.size == seen.size
      and result.fingerprint.modified == seen.modified
      and result.fingerprint.mode == seen.mode
      and result.fingerprint.user == seen.user
      and result.fingerprint.group == seen.group
  }

  claim if succeeds {
    last Locks.has(_, device, inode) returned answer
      and device == result.fingerprint.device
      and inode == result.fingerprint.inode
      and result.is_locked == answer
  }

  is_open = has_known_writer(folder, name)
  file = folder.open(name)
  metadata = file_details.metadata_of(file)
  var head = List<u8>()
  file.read_with(max_bytes: head_bytes, chunk => head.extend(chunk))

  Record {
    contents: parse(head, metadata.size <= head_bytes),
    written: metadata.modified.moment(),
    is_open,
    is_locked: held.has(metadata.device, metadata.inode),
    fingerprint: Fingerprint {
      device: metadata.device,
      inode: metadata.inode,
      size: metadata.size,
      modified: metadata.modified,
      mode: metadata.mode,
      user: metadata.user,
      group: metadata.group,
      head: system.decode_file_name(head),
    },
  }
}

fn read_file(folder: io.Folder, name: Str, held: Locks) -> PidFile {
  record = read_record(folder, name, held) catch e {
    return if e.reason is :missing { :absent } else { :unreadable("{e.reason}") }
  }

  :present(record)
}

fn read_listed(folder: io.Folder, name: Str, held: Locks) -> PidFile {
  file = read_file(folder, name, held)
  if file is not :absent or not name.has('/') { return file }

  has_folder = folder.exists(folder_of(name)) catch e { return :unreadable("{e.reason}") }
  if has_folder { :absent } else { :no_folder }
}

// Reads the file, and looks afresh for a lock on it.
pub fn read_one(folder: io.Folder, name: Str) -> PidFile {
  claim before read_record(_, _, given) { last read_locks returned seen and identical(seen, given) }

  held = read_locks() catch e { return :unreadable("{e.unquoted()}") }
  read_file(folder, name, held)
}

// Reads each file that's expected, whether or not it's there, and any other in the searched
// folders that ends in .pid.
pub fn read_all(folder: io.Folder, expected: [Text]) -> Map<Text, PidFile> {
  claim before read_record(_, _, given) { last read_locks returned seen and identical(seen, given) }

  held = read_locks()
  var files = Map<Text, PidFile>()
  for name in expected { files[name] = read_listed(folder, name, held) }

  found = folders.search(folder, expected)
  for one in found.unsearched { one.warn() }
  for name in found.paths {
    if files.has(name) or not name.ends_with(".pid") { continue }
    file = read_file(folder, name, held)
    if file is not :absent { files[name] = file }
  }

  files
}
