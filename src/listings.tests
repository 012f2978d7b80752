import system { FakeDisk }
import ./processes { Process }

with Fs, Disk, FileInfo, FileControl = FakeDisk.new()

fn load(text: Str) -> List<Service> {
  Fs.files["services.json"] = copy text.bytes
  resolve(read_listings("services.json"))
}

fn refusal(text: Str) -> Text {
  _ = load(text) catch e { return "{e}" }
  "accepted"
}

test "a program's links are followed, and it needn't be installed" {
  Fs.files["/opt/webd"] = copy "ELF".bytes
  file_details.make_symlink("/opt/webd", "/opt/web")

  services = load(`[{"file": "a", "program": "/opt/web"}, {"file": "b", "program": "/gone"}]`)
  expect services[0].real_path == "/opt/webd"
  expect services[1].installed is none
}

fn running_deleted(path: Str) -> Process {
  program = Executable { path, id: FileId { device: 1, inode: 9 }, is_deleted: true }
  Process { pid: 9, program: :known(program), args: ["x", "--port", "80"] }
}

test "deleting a program doesn't stop it from fitting, however its listed path leads there" {
  Fs.files["/opt/app/v1/webd-1.2"] = copy "ELF".bytes
  io.make_folders("/usr/bin")
  file_details.make_symlink(each("usr/bin", "/usr/bin/"), "/bin")
  file_details.make_symlink(each("app/v1", "/opt/app/v1"), "/opt/current")
  file_details.make_symlink("webd-1.2", "/opt/app/v1/webd")
  file_details.make_symlink(each("../../opt/current/webd", "/opt/current/webd"), "/usr/bin/web")
  file_details.make_symlink("/opt/current/webd-1.2", "/usr/bin/webd")

  // The last link of the first three is in the program's own folder, so that has to stay.
  (program, deleted): (Text, Path) = each(
    (each("/opt/app/v1/webd", "/opt/current/../v1/webd", "/bin/web"), "/opt/app/v1/webd-1.2"),
    (
      each("/opt/app/v1/webd-1.2", "/opt//current/./webd-1.2", "/bin/webd"),
      each("/opt/app/v1/webd-1.2", "/opt/app/v1", "/opt/app"),
    ),
  )

  listings = [Listing { file: "a", program }]
  io.remove_tree(deleted)
  service = resolve(listings)[0]
  expect service.fit(running_deleted("/opt/app/v1/webd-1.2")) == :yes
  expect service.fit(running_deleted("/opt/app/v1/db")) == :no
}

test "a path that no file can have had is left as it's listed" {
  Fs.files["/opt/webd"] = copy "ELF".bytes
  file_details.make_symlink("gone/../loop", "/opt/loop")
  path = each("/opt/loop", "/opt/webd/", "/opt/webd/x")
  expect follow_links(path) == path
}

test "a program needn't be readable" {
  Fs.files["/opt/webd"] = copy "ELF".bytes
  file_details.chmod("/opt/webd", 0o111)
  expect load(`[{"file": "a", "program": "/opt/webd"}]`)[0].real_path == "/opt/webd"
}

test "a file is a relative path, with no empty, . or .. part" {
  listing = Listing { file: each("a", "a/b.pid", "a/b/c/d", "..a/.../b."), program: "/a" }
  expect load(json.encode([listing]))[0].listing == listing

  path = each("", "/a", "a/", "a//b", ".", "./a", "a/./b", "..", "../a", "a/../b", "a/..", "a\0/b")
  expect refusal(`[{"program": "/a", "file": ` + json.quote(path) + "}]")
    .contains("a file in the folder")
}

fn listing_for(user: Str) -> Text { `[{"file": "a", "program": "/a", "user": ` + user + "}]" }

test "a user is a name in /etc/passwd, or a number" {
  expect load(listing_for("4321"))[0].user == 4321
  expect refusal(listing_for(`"root"`)).contains("root")

  Fs.files["/etc/passwd"] =
    copy "root:x:0:0::/root:\n\nwebd:x:6:1::/:\nweb:x:7:1::/:\nweb:x:8:1::/:\n+nis::::::".bytes
  expect load(listing_for(`"root"`))[0].user == 0 and load(listing_for(`"web"`))[0].user == 7

  name = each("we", "7", "+nis", "x", "")
  expect refusal(listing_for(json.quote(name))).contains(name)
  expect refusal(listing_for(json.quote(name))).contains("isn't a user")
  expect refusal(listing_for(each("-1", "4294967295", "1.5", "true", "[7]"))).contains("user")
}

test "mistakes in the services file are refused" {
  Fs.files["/opt/run"] = copy "#!/bin/sh".bytes
  expect refusal(`[{"file": "a", "program": "a"}]`).contains("absolute")
  expect refusal(`[{"file": "a", "program": "/a", "arg": []}]`).contains("arg")
  expect refusal(`[{"file": "a", "program": "/opt"}]`).contains("isn't a program")
  expect refusal(`[{"file": "a", "program": "/opt/run"}]`).contains("is a script")
  expect refusal(`[{"file": "a", "program": "/a"}, {"file": "a", "program": "/b"}]`)
    .contains("twice")
  expect refusal(`[{"file": ".a.pidaudit-aside", "program": "/a"}]`).contains("keeps for itself")
  expect refusal(`[{"file": ".a.pidaudit-undo", "program": "/a"}]`).contains("keeps for itself")
  expect refusal(`[{"file": "a/.b.pidaudit-undo", "program": "/a"}]`).contains("keeps for itself")
}
