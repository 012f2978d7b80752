import file_details
import system { FakeDisk }

with Fs, Disk, FileInfo, FileControl = FakeDisk.new()

fn executable(path: Str, inode: Int, is_deleted: Bool = false) -> Executable {
  Executable { path, id: FileId { device: 1, inode }, is_deleted }
}

// /bin/web is a link to the current version.
fn web() -> Service {
  Service {
    listing: Listing { file: "web.pid", program: "/bin/web", args: ["--port", "80"] },
    real_path: "/opt/v2/webd",
    installed: FileId { device: 1, inode: 2 },
  }
}

fn running(program: Executable, command: Str = "x --port 80") -> Process {
  Process { pid: 9, program: :known(program), args: command.words().map(word => Text(word)) }
}

test "the program has to be the same file, under any of its names" {
  expect web().fit(running(executable(each("/opt/v2/webd", "/hard/link"), 2))) == :yes
  expect web().fit(running(executable("/bin/other", 3))) == :no
}

test "a program that an upgrade replaced or removed still fits" {
  expect web().fit(running(executable("/opt/v2/webd", 1, is_deleted: true))) == :yes

  uninstalled = Service { ..web(), installed: none }
  expect uninstalled.fit(running(executable("/bin/web", 1, is_deleted: true))) == :yes
  expect web().fit(running(executable("/bin/other", 1, is_deleted: true))) == :no
}

test "a name alone is never more than a maybe" {
  expect web().fit(running(executable(each("/opt/v1/webd", "/opt/v2/webd", "/tmp/web"), 1)))
    == :maybe
  expect web().fit(running(executable("/bin/other", 3), "/bin/web --port 80")) == :maybe
  expect web().fit(Process { pid: 9, name: "web", args: ["title", "--port", "80"] }) == :maybe
  expect web().fit(Process { pid: 9, name: "cron", args: ["cron", "--port", "80"] }) == :no
  expect web().fit(Process { pid: 9, name: "web", program: :kernel }) == :no
}

test "a long name is compared as far as Linux keeps it" {
  expect is_named_after(Process { pid: 9, name: "systemd-journal" }, "/lib/systemd-journald")
}

test "the arguments have to match, and may be unknown" {
  program = executable("/opt/v2/webd", 2)
  expect web().fit(running(program, "web -d --port 80 -v")) == :yes
  expect web().fit(running(program, each("web", "web --port 8080", "web --port 1 -n 80"))) == :no
  expect web().fit(running(program, "")) == :maybe
}

test "a pattern may have wildcards" {
  expect has_args(["nginx: master process /usr/sbin/nginx"], ["nginx: master*"])
  expect not has_args(["nginx: worker process"], ["nginx: master*"])
  expect has_args([`a\b*`], [`a\\b\*`]) and not has_args([`a\b`], [`a\b`])
  expect has_args([], []) and has_args(["a"], []) and not has_args([], ["*"])
}

fn load(text: Str) -> List<Service> {
  Fs.files["services.json"] = copy text.bytes
  resolve(read_listings("services.json"))
}

fn refusal(text: Str) -> Text {
  _ = load(text) catch e { return "{e}" }
  "accepted"
}

test "a program's links are followed, and it needn't be installed" {
  Fs.files["/opt/webd"] = copy "ELF".bytes
  file_details.make_symlink("/opt/webd", "/opt/web")

  services = load(`[{"file": "a", "program": "/opt/web"}, {"file": "b", "program": "/gone"}]`)
  expect services[0].real_path == "/opt/webd"
  expect services[1].installed is none
}

test "deleting a program doesn't stop it from fitting, however its listed path leads there" {
  Fs.files["/opt/app/v1/webd-1.2"] = copy "ELF".bytes
  io.make_folders("/usr/bin")
  file_details.make_symlink(each("usr/bin", "/usr/bin/"), "/bin")
  file_details.make_symlink(each("app/v1", "/opt/app/v1"), "/opt/current")
  file_details.make_symlink("webd-1.2", "/opt/app/v1/webd")
  file_details.make_symlink(each("../../opt/current/webd", "/opt/current/webd"), "/usr/bin/web")
  file_details.make_symlink("/opt/current/webd-1.2", "/usr/bin/webd")

  // The last link of the first three is in the program's own folder, so that has to stay.
  (program, deleted): (Text, Path) = each(
    (each("/opt/app/v1/webd", "/opt/current/../v1/webd", "/bin/web"), "/opt/app/v1/webd-1.2"),
    (
      each("/opt/app/v1/webd-1.2", "/opt//current/./webd-1.2", "/bin/webd"),
      each("/opt/app/v1/webd-1.2", "/opt/app/v1", "/opt/app"),
    ),
  )

  listings = [Listing { file: "a", program }]
  io.remove_tree(deleted)
  expect resolve(listings)[0].fit(running(executable("/opt/app/v1/webd-1.2", 9, is_deleted: true)))
    == :yes
  expect resolve(listings)[0].fit(running(executable("/opt/app/v1/db", 9, is_deleted: true))) == :no
}

test "a path that no file can have had is left as it's listed" {
  Fs.files["/opt/webd"] = copy "ELF".bytes
  file_details.make_symlink("gone/../loop", "/opt/loop")
  path = each("/opt/loop", "/opt/webd/", "/opt/webd/x")
  expect follow_links(path) == path
}

test "a program needn't be readable" {
  Fs.files["/opt/webd"] = copy "ELF".bytes
  file_details.chmod("/opt/webd", 0o111)
  expect load(`[{"file": "a", "program": "/opt/webd"}]`)[0].real_path == "/opt/webd"
}

test "a file is a relative path, with no empty, . or .. part" {
  listing = Listing { file: each("a", "a/b.pid", "a/b/c/d", "..a/.../b."), program: "/a" }
  expect load(json.encode([listing]))[0].listing == listing

  path = each("", "/a", "a/", "a//b", ".", "./a", "a/./b", "..", "../a", "a/../b", "a/..", "a\0/b")
  expect refusal(`[{"program": "/a", "file": ` + json.quote(path) + "}]")
    .contains("a file in the folder")
}

fn listing_for(user: Str) -> Text { `[{"file": "a", "program": "/a", "user": ` + user + "}]" }

test "a user is a name in /etc/passwd, or a number" {
  expect load(listing_for("4321"))[0].user == 4321
  expect refusal(listing_for(`"root"`)).contains("root")

  Fs.files["/etc/passwd"] =
    copy "root:x:0:0::/root:\n\nwebd:x:6:1::/:\nweb:x:7:1::/:\nweb:x:8:1::/:\n+nis::::::".bytes
  expect load(listing_for(`"root"`))[0].user == 0 and load(listing_for(`"web"`))[0].user == 7

  name = each("we", "7", "+nis", "x", "")
  expect refusal(listing_for(json.quote(name))).contains(name)
  expect refusal(listing_for(json.quote(name))).contains("isn't a user")
  expect refusal(listing_for(each("-1", "4294967295", "1.5", "true", "[7]"))).contains("user")
}

test "mistakes in the services file are refused" {
  Fs.files["/opt/run"] = copy "#!/bin/sh".bytes
  expect refusal(`[{"file": "a", "program": "a"}]`).contains("absolute")
  expect refusal(`[{"file": "a", "program": "/a", "arg": []}]`).contains("arg")
  expect refusal(`[{"file": "a", "program": "/opt"}]`).contains("isn't a program")
  expect refusal(`[{"file": "a", "program": "/opt/run"}]`).contains("is a script")
  expect refusal(`[{"file": "a", "program": "/a"}, {"file": "a", "program": "/b"}]`)
    .contains("twice")
  expect refusal(`[{"file": ".a.pidaudit-aside", "program": "/a"}]`).contains("keeps for itself")
  expect refusal(`[{"file": ".a.pidaudit-undo", "program": "/a"}]`).contains("keeps for itself")
  expect refusal(`[{"file": "a/.b.pidaudit-undo", "program": "/a"}]`).contains("keeps for itself")
}
