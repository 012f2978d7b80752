// Reads the services file, and looks up what its listings name on this machine.
import error
import file_details
import io
import json
import system
import ./pid_files
import ./processes { Executable, FileId }
import ./services { Listing, ProgramPath, Service }
import ./users

// Linux follows this many links in one path.
const max_links = 40

fn is_script(program: Path) -> Bool {
  // A program may be executable without being readable, but a script can't.
  file = io.open(program) catch io.Error { reason: :denied, .. } { return false }
  file.read_exact(0, 2) is some(start) and start == "#!".bytes
}

// Returns where a path to a missing file leads, by the links that are left. That's the path which
// Linux gives for a deleted program.
fn follow_links(path: Str) -> Text {
  var reached = "", waiting = path.split('/').map(name => Text(name)).reversed(), links = 0
  while waiting.pop() is some(name) {
    if name is "" | "." { continue }
    if name == ".." {
      reached.truncate(reached.find_last('/') else 0)
      continue
    }

    next = "{reached}/{name}"
    match file_details.metadata(system.any_path(next), false)?.kind {
      none | some(:folder) => reached = next
      some(:link) if links < max_links => {
        target = system.decode_file_name(file_details.link_target(system.any_path(next)))
        if target.starts_with("/") { reached = "" }
        waiting.append(target.split('/').map(part => Text(part)).reversed())
        links += 1
      }
      else => return path  // No file can have been there.
    }
  }

  reached
}

// Returns none if nothing is installed there. The service may still be running.
fn find_program(text: ProgramPath) -> Executable? {
  // The administrator may name any program on the machine, and it's only looked at.
  path = system.any_path(text)
  metadata = try file_details.metadata(path, true)
  if metadata.kind is not :file { fail error.other("{text} isn't a program") }
  if is_script(path) {
    fail error.other("{text} is a script, so list its interpreter, and put the script in args")
  }

  Executable {
    path: io.real_path(path),
    id: FileId { device: metadata.device, inode: metadata.inode },
  }
}

// Which number a name has is only tested.
spec fn has_listed_user(service: Service) -> Bool {
  match service.listing.user {
    none => service.user is none
    some(:number(id)) => service.user == id
    some(:name(_)) => service.user is not none
  }
}

pub spec fn are_listed_as(listed: [Service], listings: [Listing]) -> Bool {
  listed.size == listings.size
    and every i, service in listed { service.listing == listings[i] and has_listed_user(service) }
}

// Otherwise one service's correction could remove the file of another that's running.
pub spec fn have_separate_files(listed: [Service]) -> Bool {
  every i in 0..listed.size {
    every j in 0..i { listed[i].listing.file != listed[j].listing.file }
  }
}

// Checks the listings, and looks up their programs and users.
pub fn resolve(listings: [Listing]) -> List<Service> {
  claim if succeeds {
    are_listed_as(result, listings) and have_separate_files(result)
  }

  claim if succeeds {
    every listing in listings { not pid_files.is_set_aside(listing.file) }
  }

  var files = Set<Text>()
  for index, listing in listings {
    invariant every i in 0..index { files.has(listings[i].file) }
    invariant every i in 0..index {
      every j in 0..i { listings[i].file != listings[j].file }
    }

    if files.has(listing.file) { fail error.other("{listing.file} is listed twice") }
    if pid_files.is_set_aside(listing.file) {
      fail error.other("{listing.file} is a name that a repair keeps for itself")
    }

    files.add(listing.file)
  }

  listings.map(listing => {
    program = find_program(listing.program)
    Service {
      listing,
      real_path: program?.path else follow_links(listing.program),
      installed: program?.id,
      user: listing.user.map(user => users.look_up(user)),
    }
  })
}

pub fn read_listings(path: Path) -> List<Listing> {
  json.decode_strict<List<Listing>>(io.read(path)) catch json.Error(e) {
    fail error.other("{path}: {e}")
  }
}
