import file_details
import system { FakeDisk }
import unix { FakeProcess }
import ./examples { stat_line }

with Fs, Disk, FileInfo, FileControl = FakeDisk.new(), unix.Process = FakeProcess.new()

fn put(path: Str, text: Str) { Fs.files[path] = copy text.bytes }

test "a name can't be used to forge the other fields" {
  name = each("cat", "a) Z 1 (b", "two words", "", ")\n(")
  expect parse_stat(2166, stat_line(name: name)) == Stat {
    process: Process { pid: 2166, parent: 2161, group: 2160, session: 1528, start: 7284, name },
    has_exited: false,
    code_address: 94220977360896,
  }
}

test "a zombie has exited, unless it has threads left" {
  expect parse_stat(1, stat_line(state: "Z"))?.has_exited == true
  expect parse_stat(1, stat_line(state: "Z", threads: 3))?.has_exited == false
  expect parse_stat(1, stat_line(state: "T"))?.has_exited == false
}

test "the flags tell forks and kernel threads" {
  expect parse_stat(1, stat_line(flags: 0x40_0040)) is some(stat) and stat.process.is_fork
  expect parse_stat(1, stat_line(flags: 0x20_8040)) is some(stat)
    and stat.process.program is :kernel
}

test "a line that's cut short is refused" {
  expect parse_stat(1, stat_line().bytes[..each(0..100)]) is none
}

test "arguments end at each NUL, and a rewritten title has none" {
  expect parse_args("web\0\0a b\0") == ["web", "", "a b"]
  expect parse_args("nginx: master") == ["nginx: master"]
  expect parse_args("").is_empty()
}

test "the memory map names the file at an address" {
  maps = "1000-2000 r--p 0 fe:00 7   /lib/other\n2000-3000 r-xp 0 fe:00 9   /opt/my web (deleted)\n"
  expect mapped_path(maps, 0x2000) == "/opt/my web (deleted)"
  expect mapped_path(maps, 0x3000) is none
}

test "a snapshot has what runs, and tells what's hidden from what's gone" {
  put("/proc/sys/kernel/random/boot_id", "abc\n")
  put("/bin/cat", "")
  for pid in [10, 11, 13] { put("/proc/{pid}/stat", stat_line()) }
  put("/proc/10/cmdline", "cat\0-n\0")
  file_details.make_symlink("/bin/cat", "/proc/10/exe")
  put("/proc/12/stat", stat_line(state: "Z"))
  Fs.denied = ["/proc/13/stat"]
  unix.Process.live_pids = [10, 11, 12, 13, 14]

  snapshot = read_snapshot([10, 14, 15])
  expect snapshot.boot_id == "abc"
  expect snapshot.running.keys() == [10, 11]
  expect snapshot.hidden == Set.of([13, 14])
  expect snapshot.running.get(10) is some(cat)
    and cat.args == ["cat", "-n"]
    and cat.program is :known(executable)
    and executable.path == "/bin/cat"
  expect snapshot.running.get(11) is some(other) and other.program is :hidden
  expect is_running(10, 7284) and not is_running(10, 7285) and not is_running(12, 7284)
}

test "a process's users are read if they're asked for, and may be unknown" {
  put("/proc/21/stat", stat_line())
  expect read_process(21, with_users: true) is :running(unknown) and unknown.users is none

  put(
    "/proc/21/status",
    "Name:\tUid:\t5\t5\nTgid:\t20\nUid:\t7\t4294967294\t9\t9\nGid:\t1\t1\t1\t1\n",
  )
  expect read_process_or_thread(21, with_users: true) is :running(thread)
    and thread.users == Users { real: 7, effective: 4294967294 }
  expect read_process(21) is :running(unasked) and unasked.users is none
}

test "a process whose main thread has ended is read through another, if one can be found" {
  for folder in ["/proc/21", "/proc/21/task/21"] {
    put("{folder}/stat", stat_line(state: "Z", threads: 2))
    put("{folder}/status", "Uid:\t0\t0\n")
  }

  expect read_process(21, with_users: true) is :running(unknown)
    and unknown.program is :hidden
    and unknown.users is none

  put("/bin/cat", "")
  put("/proc/21/task/22/stat", stat_line(name: "pool", flags: 0x40, threads: 2))
  put("/proc/21/task/22/status", "Uid:\t7\t7\n")
  put("/proc/21/task/22/cmdline", "cat\0")
  file_details.make_symlink("/bin/cat", "/proc/21/task/22/exe")
  expect read_process(21, with_users: true) is :running(cat)
    and (cat.pid, cat.name, cat.is_fork, cat.is_headless) == (21, "cat", false, true)
    and cat.args == ["cat"]
    and cat.program is :known(_)
    and cat.users == Users { real: 7, effective: 7 }
  expect is_run_by(21, 7) and not is_run_by(21, 0)
}

test "a thread is put under its process" {
  put("/proc/21/stat", stat_line())
  put("/proc/21/status", "Name:\tcat\nTgid:\t20\nPid:\t21\n")
  expect read_process_or_thread(21) is :running(thread) and thread.is_thread and thread.parent == 20
}

test "a process that started after /proc was listed isn't taken for a thread" {
  put("/proc/21/stat", stat_line())
  put("/proc/21/status", "Tgid:\t21\n")
  expect read_process_or_thread(21) is :running(newer)
    and not newer.is_thread
    and newer.parent == 2161
}

test "a number is hidden if it can't be told from a thread's" {
  put("/proc/21/stat", stat_line())
  if each(true, false) { put("/proc/21/status", "Name:\tcat\n") }
  expect read_process_or_thread(21) is :hidden
}

test "a stat file that's garbled or fails doesn't mean that the process has gone" {
  put("/proc/21/stat", "21 (cat) S")
  expect read_process(21) fails io.Error { reason: :invalid, .. }

  put("/proc/21/stat", stat_line())
  Fs.failing_calls = [0]
  expect read_process(21) fails io.Error { reason: :other, .. }
}

test "a kernel thread runs no program" {
  put("/proc/2/stat", stat_line(flags: 0x20_8040))
  expect read_process(2) is :running(thread) and thread.program is :kernel
}

test "a program with no real path counts as deleted only if the memory map says so" {
  put("/bin/cat", "")
  is_deleted = each(true, false)
  put(
    "/proc/21/maps",
    "10-20 r-xp 0 fe:00 9   /bin/cat{if is_deleted { " (deleted)" } else { "" }}\n",
  )
  file_details.make_symlink("/bin/cat", "/proc/21/exe")

  Disk.real_path.answer_next(:failed(:missing))
  expect read_program("/proc/21", 0x10) is :known(program)
    and program.path == "/bin/cat"
    and program.is_deleted == is_deleted
}

// With hidepid, that happens to a daemon as it changes to another user.
test "a process that vanishes from /proc while it's being read has gone only if its number is free" {
  is_alive = each(true, false)
  if is_alive { unix.Process.live_pids = [21] }
  is_denied = is_alive and each(false, true)
  if is_denied { Fs.denied = ["/proc/21/stat"] }

  Fs.read.answer_next(:ok(copy stat_line().bytes))
  expect read_process(21) == if is_alive { :hidden } else { :gone }
}
