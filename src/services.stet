// The services that the administrator expects, and whether a process looks like one of them.
import error
import file_details
import glob
import io
import json { Json }
import system
import ./evidence
import ./pid_files
import ./processes { Executable, FileId, Process }
import ./users { User, UserId, root }

// Linux keeps this many bytes of a process's name.
const name_bytes = 15

// Linux follows this many links in one path.
const max_links = 40

pub type FilePath = Text
  where it.split('/').all(name => name is not "" | "." | "..") and not it.has(0),
    "must be the relative path of a file in the folder, with no empty, . or .. part"

pub type ProgramPath = Text where it.starts_with("/"), "must be an absolute path"

// An entry of the services file. A service is known by the path of its PID file.
pub data Listing is Json {
  file: FilePath,
  program: ProgramPath,
  args: List<Text> = [],
  user: User? = none,
}

// `real_path` is where the program's path leads now, and `installed` is the file that's there, if
// any. `user` is the listed user's number.
pub data Service { listing: Listing, real_path: Text, installed: FileId?, user: UserId? = none }

// `maybe` is for a process that could be the service, but can't be shown to be.
pub type Fit = yes | maybe | no

// Whether the process runs the service's own program, or ran it until an upgrade replaced the file.
pub fn Service.is_program_of(self, process: Process) -> Bool {
  :known(running) = process.program else return false
  if @installed == running.id { return true }
  running.is_deleted and (running.path == @listing.program or running.path == @real_path)
}

fn base_name(path: Str) -> Str {
  (before, after) = path.cut_last('/')
  after else before
}

// Linux may cut a name in the middle of a character. Only then are the bytes needed, which is
// slower.
fn is_cut_from(kept: Str, name: Str) -> Bool {
  if name.size <= name_bytes or name.is_boundary(name_bytes) {
    return kept == name.first_bytes(name_bytes)
  }

  system.raw_name_bytes(kept) == name.bytes[..name_bytes]
}

// Whether this is the process's name, or the one that it was run by.
fn is_called(process: Process, name: Str) -> Bool {
  is_cut_from(process.name, name)
    or (process.args.first() is some(first) and base_name(first) == name)
}

// A name proves nothing, but it's all that's left to go by if the program is hidden, or if an
// upgrade moved it aside or pointed a link at another version.
fn is_named_after(process: Process, program: Str) -> Bool {
  name = base_name(program)
  is_called(process, name)
    or (process.program is :known(running) and base_name(running.path) == name)
}

fn Service.is_namesake_of(self, process: Process) -> Bool {
  is_named_after(process, @listing.program) or is_named_after(process, @real_path)
}

// The patterns have to match consecutive arguments, so that an option stays with its value.
pub fn has_args(args: [Text], patterns: [Text]) -> Bool {
  claim result == evidence.has_words(args, patterns)

  any start in 0..=args.size - patterns.size {
    every i in 0..patterns.size { glob.matches_wildcard(patterns[i], args[start + i]) }
  }
}

// Whether the service has `args`, and they match. They're all that's left to go by if the process
// has set its own title, and its program can't be confirmed.
pub fn Service.lists_args_of(self, process: Process) -> Bool {
  not @listing.args.is_empty() and not process.is_thread and has_args(process.args, @listing.args)
}

// Goes by the program and the arguments, and not by the user.
pub fn Service.fit(self, process: Process) -> Fit {
  claim (result is :yes) == evidence.is_instance(self, process)
  claim (result is not :no) == evidence.resembles(self, process)

  if process.program is :kernel { return :no }

  is_program = @is_program_of(process)
  if not is_program and not @is_namesake_of(process) { return :no }
  if has_args(process.args, @listing.args) {
    return if is_program { :yes } else { :maybe }
  }

  if process.args.is_empty() { :maybe } else { :no }
}

// Goes by the user alone.
pub fn Service.user_fit(self, process: Process) -> Fit {
  claim (result is :yes) == evidence.is_users(self, process)
  claim (result is not :no) == evidence.may_be_users(self, process)

  user = @user else return :yes
  seen = process.users else return :maybe
  if seen.real == user and seen.effective == user { return :yes }
  if seen.real == user or seen.effective == user { return :maybe }

  // It may have yet to drop its privileges.
  if seen.real == root and seen.effective == root { :maybe } else { :no }
}

// Goes by all three.
pub fn Service.full_fit(self, process: Process) -> Fit {
  claim (result is :yes)
    == (evidence.is_instance(self, process) and evidence.is_users(self, process))
  claim (result is not :no) == evidence.could_be(self, process)

  by_user = @user_fit(process)
  if by_user is :no { return :no }

  match @fit(process) {
    :yes => by_user
    :maybe => :maybe
    :no => if process.program is :hidden and @lists_args_of(process) { :maybe } else { :no }
  }
}

// One executable can be many programs, as BusyBox is. With no `args`, only the name tells which.
pub fn Service.can_tell_apart(self, process: Process) -> Bool {
  claim result != evidence.may_be_other_applet(self, process)

  not @listing.args.is_empty() or is_called(process, base_name(@listing.program))
}

// Whether only its program could show that the process isn't the service, and that can't be read.
pub fn Service.may_hide_in(self, process: Process) -> Bool {
  process.program is :hidden
    and not process.is_thread
    and (process.args.is_empty() or has_args(process.args, @listing.args))
}

// Whether the process's forks may be the service's workers. That its program can't be read isn't
// enough, since it may be an init that has adopted the service.
pub fn Service.may_be_master(self, process: Process) -> Bool {
  if process.program is not :hidden { return @is_program_of(process) and @fit(process) is not :no }

  @fit(process) is :maybe
    or @lists_args_of(process)
    or process.args.is_empty()
    or (process.is_headless and @listing.args.is_empty())
}

fn is_script(program: Path) -> Bool {
  // A program may be executable without being readable, but a script can't.
  file = io.open(program) catch io.Error { reason: :denied, .. } { return false }
  file.read_exact(0, 2) is some(start) and start == "#!".bytes
}

// Returns where a path to a missing file leads, by the links that are left. That's the path which
// Linux gives for a deleted program.
fn follow_links(path: Str) -> Text {
  var reached = "", waiting = path.split('/').map(name => Text(name)).reversed(), links = 0
  while waiting.pop() is some(name) {
    if name is "" | "." { continue }
    if name == ".." {
      reached.truncate(reached.find_last('/') else 0)
      continue
    }

    next = "{reached}/{name}"
    match file_details.metadata(system.any_path(next), false)?.kind {
      none | some(:folder) => reached = next
      some(:link) if links < max_links => {
        target = system.decode_file_name(file_details.link_target(system.any_path(next)))
        if target.starts_with("/") { reached = "" }
        waiting.append(target.split('/').map(part => Text(part)).reversed())
        links += 1
      }
      else => return path  // No file can have been there.
    }
  }

  reached
}

// Returns none if nothing is installed there. The service may still be running.
fn find_program(text: ProgramPath) -> Executable? {
  // The administrator may name any program on the machine, and it's only looked at.
  path = system.any_path(text)
  metadata = try file_details.metadata(path, true)
  if metadata.kind is not :file { fail error.other("{text} isn't a program") }
  if is_script(path) {
    fail error.other("{text} is a script, so list its interpreter, and put the script in args")
  }

  Executable {
    path: io.real_path(path),
    id: FileId { device: metadata.device, inode: metadata.inode },
  }
}

// Which number a name has is only tested.
spec fn has_listed_user(service: Service) -> Bool {
  match service.listing.user {
    none => service.user is none
    some(:number(id)) => service.user == id
    some(:name(_)) => service.user is not none
  }
}

pub spec fn are_listed_as(listed: [Service], listings: [Listing]) -> Bool {
  listed.size == listings.size
    and every i, service in listed { service.listing == listings[i] and has_listed_user(service) }
}

// Otherwise one service's correction could remove the file of another that's running.
pub spec fn have_separate_files(listed: [Service]) -> Bool {
  every i in 0..listed.size {
    every j in 0..i { listed[i].listing.file != listed[j].listing.file }
  }
}

// Checks the listings, and looks up their programs and users.
pub fn resolve(listings: [Listing]) -> List<Service> {
  claim if succeeds {
    are_listed_as(result, listings) and have_separate_files(result)
  }

  claim if succeeds {
    every listing in listings { not pid_files.is_set_aside(listing.file) }
  }

  var files = Set<Text>()
  for index, listing in listings {
    invariant every i in 0..index { files.has(listings[i].file) }
    invariant every i in 0..index {
      every j in 0..i { listings[i].file != listings[j].file }
    }

    if files.has(listing.file) { fail error.other("{listing.file} is listed twice") }
    if pid_files.is_set_aside(listing.file) {
      fail error.other("{listing.file} is a name that a repair keeps for itself")
    }

    files.add(listing.file)
  }

  listings.map(listing => {
    program = find_program(listing.program)
    Service {
      listing,
      real_path: program?.path else follow_links(listing.program),
      installed: program?.id,
      user: listing.user.map(user => users.look_up(user)),
    }
  })
}

pub fn read_listings(path: Path) -> List<Listing> {
  json.decode_strict<List<Listing>>(io.read(path)) catch json.Error(e) {
    fail error.other("{path}: {e}")
  }
}
