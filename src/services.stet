// The services that the administrator expects, and whether a process looks like one of them.
import glob
import json { Json }
import system
import ./evidence
import ./folders { name_of }
import ./processes { FileId, Process }
import ./users { User, UserId, root }

// Linux keeps this many bytes of a process's name.
const name_bytes = 15

pub type FilePath = Text
  where it.split('/').all(name => name is not "" | "." | "..") and not it.has(0),
    "must be the relative path of a file in the folder, with no empty, . or .. part"

pub type ProgramPath = Text where it.starts_with("/"), "must be an absolute path"

// An entry of the services file. A service is known by the path of its PID file.
pub data Listing is Json {
  file: FilePath,
  program: ProgramPath,
  args: List<Text> = [],
  user: User? = none,
}

// `real_path` is where the program's path leads now, and `installed` is the file that's there, if
// any. `user` is the listed user's number.
pub data Service { listing: Listing, real_path: Text, installed: FileId?, user: UserId? = none }

// `maybe` is for a process that could be the service, but can't be shown to be.
pub type Fit = yes | maybe | no

// Whether the process runs the service's own program, or ran it until an upgrade replaced the file.
pub fn Service.is_program_of(self, process: Process) -> Bool {
  :known(running) = process.program else return false
  if @installed == running.id { return true }
  running.is_deleted and (running.path == @listing.program or running.path == @real_path)
}

// Linux may cut a name in the middle of a character. Only then are the bytes needed, which is
// slower.
fn is_cut_from(kept: Str, name: Str) -> Bool {
  if name.size <= name_bytes or name.is_boundary(name_bytes) {
    return kept == name.first_bytes(name_bytes)
  }

  system.raw_name_bytes(kept) == name.bytes[..name_bytes]
}

// Whether the process gives this as its name, or as its command line's first word.
fn calls_itself(process: Process, name: Str) -> Bool {
  is_cut_from(process.name, name)
    or (process.args.first() is some(first) and name_of(first) == name)
}

fn runs_file_named(process: Process, name: Str) -> Bool {
  process.program is :known(running) and name_of(running.path) == name
}

// A name proves nothing, but it's all that's left to go by if the program is hidden, or if an
// upgrade moved it aside or pointed a link at another version.
fn Service.shares_name_with(self, process: Process) -> Bool {
  listed = name_of(@listing.program)
  if calls_itself(process, listed) or runs_file_named(process, listed) { return true }

  real = name_of(@real_path)
  calls_itself(process, real) or runs_file_named(process, real)
}

// The patterns have to match consecutive arguments, so that an option stays with its value.
pub fn has_args(args: [Text], patterns: [Text]) -> Bool {
  claim result == evidence.has_words(args, patterns)

  any start in 0..=args.size - patterns.size {
    every i in 0..patterns.size { glob.matches_wildcard(patterns[i], args[start + i]) }
  }
}

// Whether the service has `args`, and they match. They're all that's left to go by if the process
// has set its own title, and its program can't be confirmed.
pub fn Service.lists_args_of(self, process: Process) -> Bool {
  not @listing.args.is_empty() and not process.is_thread and has_args(process.args, @listing.args)
}

// Goes by the program and the arguments, and not by the user.
pub fn Service.fit(self, process: Process) -> Fit {
  claim (result is :yes) == evidence.is_instance(self, process)
  claim (result is not :no) == evidence.resembles(self, process)

  if process.program is :kernel { return :no }

  is_program = @is_program_of(process)
  if not is_program and not @shares_name_with(process) { return :no }
  if has_args(process.args, @listing.args) {
    return if is_program { :yes } else { :maybe }
  }

  if process.args.is_empty() { :maybe } else { :no }
}

// Goes by the user alone.
pub fn Service.user_fit(self, process: Process) -> Fit {
  claim (result is :yes) == evidence.is_users(self, process)
  claim (result is not :no) == evidence.may_be_users(self, process)

  user = @user else return :yes
  seen = process.users else return :maybe
  if seen.real == user and seen.effective == user { return :yes }
  if seen.real == user or seen.effective == user { return :maybe }

  // It may have yet to drop its privileges.
  if seen.real == root and seen.effective == root { :maybe } else { :no }
}

// What's left to go by if a process's program can't be read. The less that ties it to the
// service, the stronger the clue has to be:
// - `keeps_file` is for one that the service's own file names, so it only has to be possible.
// - `may_be_master` is for the parent of one of the service's forks. Being possible isn't enough,
//   or a daemon that init has adopted would pass for init's worker.
// - `is_candidate` is for any process at all. That takes a likeness, or every other user's process
//   would hold up corrections.
table Clue    | keeps_file: Bool | may_be_master: Bool | is_candidate: Bool {
  likeness    | true             | true                | true
  blank       | true             | true                | false
  no_likeness | true             | false               | false
  other_args  | false            | false               | false
}

fn Service.clue_in(self, process: Process) -> Clue {
  if not process.args.is_empty() and not has_args(process.args, @listing.args) {
    return :other_args
  }

  if @shares_name_with(process) or @lists_args_of(process) { return :likeness }

  // Its arguments can't be read, or its main thread has ended, so a likeness may not show.
  is_blank = process.args.is_empty() or (process.is_headless and @listing.args.is_empty())
  if is_blank { :blank } else { :no_likeness }
}

// Goes by the program, the arguments and the user.
pub fn Service.full_fit(self, process: Process) -> Fit {
  claim (result is :yes)
    == (evidence.is_instance(self, process) and evidence.is_users(self, process))
  claim (result is not :no) == evidence.could_be(self, process)

  by_user = @user_fit(process)
  if by_user is :no { return :no }
  if process.program is :hidden {
    return if @clue_in(process).is_candidate { :maybe } else { :no }
  }

  by_program = @fit(process)
  if by_program is :yes { by_user } else { by_program }
}

// One executable can be many programs, as BusyBox is. With no `args`, only the name tells which.
pub fn Service.can_tell_apart(self, process: Process) -> Bool {
  claim result != evidence.may_be_other_applet(self, process)

  not @listing.args.is_empty() or calls_itself(process, name_of(@listing.program))
}

// Whether only its program could show that the process isn't the service, and that can't be read.
pub fn Service.may_hide_in(self, process: Process) -> Bool {
  process.program is :hidden and not process.is_thread and @clue_in(process).keeps_file
}

// Whether the process's forks may be the service's workers.
pub fn Service.may_be_master(self, process: Process) -> Bool {
  if process.program is :hidden { return @clue_in(process).may_be_master }
  @is_program_of(process) and @fit(process) is not :no
}
