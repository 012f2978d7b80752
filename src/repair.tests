// These begin where the repair's own audit ends, with a correction that it has proposed.
import file_details
import system { FakeDisk, OpenFile }
import unix { FakeProcess, FileControl }
import ./examples { texts_in }
import ./proposals { Target }
import ./users { UserId }

with Fs, Disk, FileInfo, FileControl = FakeDisk.new(), unix.Process = FakeProcess.new()

fn put(path: Str, text: Str) { Fs.files[path] = copy text.bytes }

fn put_process(pid: Int, start: Int, state: Str = "S") {
  put("/proc/{pid}/stat", examples.stat_line(pid, "web", state, start: start))
}

fn run_folder() -> io.Folder { io.Folder.open_or_create("run") }

fn correction_to(target: Target?) -> Correction {
  Correction {
    file: "web.pid",
    was: pid_files.read_one(run_folder(), "web.pid").fingerprint(),
    target,
  }
}

fn tidy(planned: [Correction], offered: [Correction]) -> List<Text> {
  before = io.list_names("run")
  var has_changed = false
  kept = Tidier(["web.pid"], planned, Set.of(offered)).clear_aside(run_folder(), edit has_changed)
  expect has_changed == (io.list_names("run") != before)
  kept
}

fn carry_out(correction: Correction) -> Outcome {
  outcome = apply(run_folder(), correction, Set.of([correction]))
  expect tidy([correction], [correction]).is_empty()
  outcome
}

type Fate = running | gone | zombie | replaced

test "a file is written only if its process is still running" {
  if each(true, false) { put("run/web.pid", "99") }
  correction = correction_to(Target { pid: 10, start: 5 })
  before = texts_in("run")

  fate = each(Fate.all)
  match fate {
    :running => put_process(10, start: 5)
    :gone => {}
    :zombie => put_process(10, start: 5, state: "Z")
    :replaced => put_process(10, start: 6)
  }

  outcome = carry_out(correction)
  if fate is :running {
    expect outcome == :applied and texts_in("run") == ["web.pid=10"]
  } else {
    expect outcome == :outdated and texts_in("run") == before
  }
}

test "a file is written only if its process is still its user's" {
  if each(true, false) { put("run/web.pid", "99") }
  correction = correction_to(Target { pid: 10, start: 5 })
  before = texts_in("run")

  put_process(10, start: 5)
  ids = each("0 0", "7 7", "0 7", "7 0", "")
  if ids != "" { put("/proc/10/status", "Uid: {ids} 0 0\n") }

  outcome = apply(run_folder(), correction, Set.of([correction]), user: 0)
  expect if ids == "0 0" {
    outcome == :applied
  } else {
    outcome == :outdated and texts_in("run") == before
  }
}

test "a file that's open for writing is skipped, though nothing is written yet" {
  put("run/web.pid", "99")
  put_process(10, start: 5)
  correction = correction_to(each(none, Target { pid: 10, start: 5 }))

  writer = io.open_to_write("run/web.pid")
  expect carry_out(correction) == :changed
  writer.write_at(0, "77")
  expect texts_in("run") == ["web.pid=77"]
}

test "a rewritten file keeps its mode, and keeps its owner if root repairs it" {
  put("run/web.pid", "99")
  put_process(10, start: 5)
  file_details.chown("run/web.pid", 7, 8)
  file_details.chmod("run/web.pid", 0o664)
  Fs.user = each(0, 9)
  Fs.group = 8

  expect carry_out(correction_to(Target { pid: 10, start: 5 })) == :applied
  expect file_details.metadata("run/web.pid", false) is some(now)
    and (now.user, now.group, now.mode & 0o777) == (if Fs.user == 0 { 7 } else { 9 }, 8, 0o664)
}

test "root gives a new file to its folder's owner and group, if that's the service's user" {
  put_process(10, start: 5)
  put("/proc/10/status", "Uid: 7 7 7 7\n")
  put("run/a/keep", "")
  (home, file) = each(("run", "web.pid"), ("run/a", "a/web.pid"))
  owner = each(7, 6)
  file_details.chown(system.any_path(home), owner, 70)
  Fs.user = each(0, 9)
  unix.Process.own_user = Fs.user

  user: UserId? = each(7, none)
  correction = Correction { file, was: none, target: Target { pid: 10, start: 5 } }
  expect apply(run_folder(), correction, Set.of([correction]), user) == :applied
  expect run_folder().read_text(file) == "10\n" and not run_folder().exists(aside_name(file))

  is_given = Fs.user == 0 and user == owner
  expect file_details.metadata_in(run_folder(), file) is some(made)
    and made.mode == 0o644
    and (made.user, made.group) == if is_given { (7, 70) } else { (Fs.user, 0) }
}

// 10 is the correction's target, 20 is running too, and 99 isn't.
table FileAside | file: Str   | text: Str  | is_kept: Bool {
  empty         | "web.pid"   | ""         | false
  dead          | "web.pid"   | "99\nmore" | false
  draft         | "web.pid"   | "10\n"     | false
  longer        | "web.pid"   | "10\nmore" | true
  running       | "web.pid"   | "20\n"     | true
  someone_elses | "other.pid" | "10\n"     | true
  malformed     | "web.pid"   | "pid=20"   | true
}

test "what's aside is deleted if it's spent, and is otherwise kept" {
  for pid in [10, 20] { put_process(pid, start: 5) }
  correction = correction_to(Target { pid: 10, start: 5 })
  aside = each(FileAside.all)
  name = each(aside_name(aside.file), undone_name(aside.file))
  put("run/{name}", aside.text)

  kept = tidy([correction], [correction])
  expect kept == io.list_names("run") and kept.has(name) == aside.is_kept
}

test "a file aside is kept while it's open, or if its correction is no longer proposed" {
  put_process(10, start: 5)
  correction = correction_to(Target { pid: 10, start: 5 })
  put("run/.web.pid.pidaudit-aside", "10\n")
  expect tidy([correction], []).size == 1

  writer = io.open_to_write("run/.web.pid.pidaudit-aside")
  expect tidy([correction], [correction]).size == 1
  writer.write_at(0, "77")
}

test "a running process's file that the plan gives up is deleted only if it has a listed name" {
  put_process(20, start: 5)
  put("/proc/20/status", "Tgid:\t20\n")
  put("run/web.pid", "20\n")
  listed = correction_to(none)
  unlisted = Correction { ..listed, file: "old.pid" }
  io.rename("run/web.pid", "run/.web.pid.pidaudit-aside")

  planned: List<Correction> = each([unlisted], [listed], [listed, unlisted], [unlisted, listed])
  expect tidy(planned, []).is_empty() == planned.has(listed)
}

type Writing = in_place | as_new_file

// A service that writes its file around a repair's moves. The moments just before and just after
// each move are counted from 0, and it writes a new number at each that's in `writes_at`. At
// `locks_at`, it locks whichever file has its name, if there is one.
type BusyService {
  how: Writing,
  writes_at: List<Int>,
  locks_at: Int? = none,
  moment: Int = 0,
  locked: io.Stat? = none,
  last_written: Text? = none,
  saw_no_file: Bool = false,
}

fn write_number(how: Writing, number: Str) {
  folder = io.Folder.open_to_edit("run")
  if how is :as_new_file { _ = FileControl.remove_in(folder.handle, "web.pid") }
  folder.open_to_write("web.pid", durable: false).write_at(0, number)
}

fn take_lock() -> io.Stat? {
  file = try io.stat("run/web.pid")
  put("/proc/locks", examples.lock_line(file))
  file
}

fn BusyService.take_turn(edit self) {
  if not Fs.files.has("run/web.pid") { @saw_no_file = true }
  if @writes_at.has(@moment) {
    number = "{100 + @moment}"

    // Only the repair's calls may fail.
    failing = replace(edit Fs.failing_calls, [])
    write_number(@how, number) catch e { panic("{e}") }
    Fs.failing_calls = failing
    @last_written = number
  }

  if @locks_at == @moment {
    @locked = take_lock() catch e { panic("{e}") }
  }

  @moment += 1
}

BusyService is FileControl {
  fn swap_in(edit self, a: OpenFile, from: [u8], b: OpenFile, to: [u8]) -> FileControl.swap_in {
    @take_turn()
    answer = FileControl.swap_in(a, from, b, to)
    @take_turn()
    answer
  }

  fn rename_new_in(
    edit self,
    a: OpenFile,
    from: [u8],
    b: OpenFile,
    to: [u8],
  ) -> FileControl.rename_new_in {
    @take_turn()
    answer = FileControl.rename_new_in(a, from, b, to)
    @take_turn()
    answer
  }

  forward reopen,
    check_write_access_in,
    open_append,
    append,
    set_crash_log,
    set_crash_file,
    make_pipe_in,
    remove_in,
    remove_folder_in,
    link_in,
    symlink_in,
    any_link_in,
    chmod_in,
    chown_in,
    set_times_in,
    flock,
    sync_filesystem,
    send_to_drive,
    set_attribute,
    clone_file
}

test "however often a service writes its file during a repair, its last write is kept" {
  put("run/web.pid", "99")
  put_process(10, start: 5)
  correction = correction_to(each(none, Target { pid: 10, start: 5 }))

  // It writes before the first move, and then at any of the later moments.
  var writes_at: List<Int> = [0]
  for moment in 1..6 {
    if each(false, true) { writes_at.push(moment) }
  }

  var service = BusyService { how: each(Writing.all), writes_at }
  outcome = with FileControl = edit service { carry_out(correction) }
  expect outcome == :changed and service.moment <= 6
  expect service.last_written is some(number) and texts_in("run") == ["web.pid={number}"]
}

test "whenever a service locks its file during a repair, that file is kept" {
  put("run/web.pid", "99")
  put_process(10, start: 5)
  correction = correction_to(each(none, Target { pid: 10, start: 5 }))
  folder = run_folder()

  // A write makes the repair undo its move, so there are more moments.
  writes_at: List<Int> = each([], [0])
  var service = BusyService { how: :in_place, writes_at, locks_at: each(0..6) }
  _ = with FileControl = edit service { apply(folder, correction, Set.of([correction])) }
  kept = tidy([correction], [correction])

  locked = service.locked else return
  expect folder.stat("web.pid") is some(file) and file.is_same_file(locked)
  expect writes_at.has(0) or kept.is_empty()
}

// No correction makes as many file calls as this.
const max_calls = 80

test "whichever call fails, a busy service's last write is in its place or where the report says" {
  put("run/web.pid", "99")
  put_process(10, start: 5)
  correction = correction_to(each(none, Target { pid: 10, start: 5 }))
  folder = run_folder()

  var service = BusyService { how: each(Writing.all), writes_at: [0, each(1..6)] }
  good_calls = each(0..=max_calls)
  Fs.failing_calls = [good_calls]
  outcome = with FileControl = edit service {
    apply(folder, correction, Set.of([correction]))
  } catch e {
    :failed("{e.reason}")
  }

  expect good_calls < max_calls or not Fs.failing_calls.is_empty()  // So each call had its turn.
  Fs.failing_calls = []

  number = service.last_written else "99"
  expect texts_in("run").has("web.pid={number}")
    or (outcome is :stranded(place, _) and texts_in("run").has("{place}={number}"))
}

test "whichever call fails in a rewrite, a kill at any moment would leave a file" {
  put("run/web.pid", "99")
  put_process(10, start: 5)
  correction = correction_to(Target { pid: 10, start: 5 })
  folder = run_folder()

  var service = BusyService { how: :in_place, writes_at: [] }
  Fs.failing_calls = [each(0..max_calls)]
  outcome = with FileControl = edit service {
    apply(folder, correction, Set.of([correction]))
  } catch e {
    :failed("{e.reason}")
  }

  Fs.failing_calls = []
  expect not service.saw_no_file
  expect texts_in("run").has(if outcome is :applied { "web.pid=10" } else { "web.pid=99" })
}
