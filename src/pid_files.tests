import file_details
import io
import system { FakeDisk }
import ./examples

with Fs, Disk, FileInfo, FileControl = FakeDisk.new()

test "a number may have blanks around it, and lines after it" {
  expect parse(each("42", "42\n", "   42\r\n", "042\n\n"), true) == :number(42, false)
  expect parse("42\n/var/lib/postgresql\n", true) == :number(42, true)
  expect parse("42\n", false) == :number(42, true)
  expect parse("4194304", true) == :number(max_pid, false)
  expect parse(each("", " \n"), true) == :empty
}

test "anything else is malformed" {
  text = each("0", "-1", "+7", "4194305", "99999999999999999999999", "12 13", "0x10", "\n12", "web")
  expect parse(text, true) == :malformed
  expect parse(each("  4", "   "), false) == :malformed
}

test "every number reads back" (pid: Pid) { expect parse("{pid}\n", true) == :number(pid, false) }

test "the expected files are read, and the others that end in .pid" {
  for name in ["web.pid", "old.pid", "lock", "notes.txt"] {
    Fs.files["run/{name}"] = copy "7".bytes
  }

  files = read_all(io.Folder.open_to_read("run"), ["lock", "gone.pid"])
  expect files.keys() == ["lock", "gone.pid", "old.pid", "web.pid"]
  expect files.values().map(file => file.number() else 0) == [7, 0, 7, 7]
  expect files.get("gone.pid") is some(:absent)
}

test "a link, a pipe, a folder and a forbidden file are unreadable, and not absent" {
  Fs.files["run/secret.pid"] = copy "7".bytes
  Fs.files["target"] = copy "7".bytes
  file_details.make_symlink("../target", "run/link.pid")
  file_details.make_pipe("run/pipe.pid", 0o600)
  io.make_folders("run/folder.pid")
  file_details.chmod("run/secret.pid", 0)

  name = each("link.pid", "pipe.pid", "folder.pid", "secret.pid")
  expect read_one(io.Folder.open_to_read("run"), name) is :unreadable(_)
}

test "a file is unreadable if its path goes through a link, a file or a folder that's shut" {
  for path in ["real/x.pid", "shut/x.pid", "file"] { Fs.files["run/{path}"] = copy "7".bytes }
  file_details.make_symlink("real", "run/link")
  file_details.make_symlink("gone", "run/dangling")
  file_details.chmod("run/shut", each(0, 0o600))

  path = "{each("link", "dangling", "file", "shut")}/{each("x.pid", "deep/x.pid")}"
  expect read_all(io.Folder.open_to_read("run"), [path]).get(path) is some(:unreadable(_))
}

test "a file is read in a folder that can be entered but not listed" {
  Fs.files["run/a/x.pid"] = copy "7".bytes
  file_details.chmod("run/a", 0o100)
  expect read_one(io.Folder.open_to_read("run"), "a/x.pid").number() == 7
}

test "a file's places aside are in its own folder" {
  expect aside_name("a/b/x.pid") == "a/b/.x.pid.pidaudit-aside"
  expect undone_name("a/x.pid") == "a/.x.pid.pidaudit-undo"
  expect aside_name("x.pid") == ".x.pid.pidaudit-aside"
}

test "only the head of a large file is read" {
  Fs.files["run/big.pid"] = concat(["7\n", "x".repeat(100_000)])
  expect read_one(io.Folder.open_to_read("run"), "big.pid") is :present(record)
    and record.contents == :number(7, true)
    and record.fingerprint.head.size == head_bytes
}

test "a long file isn't judged as if its head were all of it" {
  Fs.files["run/big.pid"] = concat([" ".repeat(head_bytes - 1), each("77", " 7")])
  expect read_one(io.Folder.open_to_read("run"), "big.pid") is :present(record)
    and record.contents == :malformed
}

test "a file's time is when it was modified, and not when it was read" {
  Fs.files["run/web.pid"] = copy "7".bytes
  modified = system.FileTime.from_seconds(1000)
  file_details.set_times("run/web.pid", modified, system.FileTime.from_seconds(2000))
  expect read_one(io.Folder.open_to_read("run"), "web.pid") is :present(record)
    and record.written == Moment.from_seconds(1000)
}

test "a file is locked if Linux lists it, and unreadable if that list is" {
  for name in ["web.pid", "db.pid"] { Fs.files["run/{name}"] = copy "7".bytes }
  folder = io.Folder.open_to_read("run")
  Fs.files["/proc/locks"] = examples.lock_line(folder.open("web.pid").stat()).into_bytes()

  expect read_one(folder, "web.pid").is_locked() and not read_one(folder, "db.pid").is_locked()
  expect read_all(folder, ["web.pid"]).values().map(one => one.is_locked()) == [true, false]

  Fs.denied = ["/proc/locks"]
  expect read_one(folder, "web.pid") is :unreadable(_)
  expect read_all(folder, []) fails io.Error { reason: :denied, .. }
}

test "a file isn't taken for absent because the list of mounts is" {
  Fs.files["run/web.pid"] = copy "7".bytes
  folder = io.Folder.open_to_read("run")
  file = folder.open("web.pid").stat()
  elsewhere = system.Stat { ..file, device: file.device + 1 }
  Fs.files["/proc/locks"] = examples.lock_line(elsewhere).into_bytes()
  expect read_one(folder, "web.pid").is_locked()
}
