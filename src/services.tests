import ./processes { Executable }

fn executable(path: Str, inode: Int, is_deleted: Bool = false) -> Executable {
  Executable { path, id: FileId { device: 1, inode }, is_deleted }
}

// /bin/web is a link to the current version.
fn web() -> Service {
  Service {
    listing: Listing { file: "web.pid", program: "/bin/web", args: ["--port", "80"] },
    real_path: "/opt/v2/webd",
    installed: FileId { device: 1, inode: 2 },
  }
}

fn running(program: Executable, command: Str = "x --port 80") -> Process {
  Process { pid: 9, program: :known(program), args: command.words().map(word => Text(word)) }
}

test "the program has to be the same file, under any of its names" {
  expect web().fit(running(executable(each("/opt/v2/webd", "/hard/link"), 2))) == :yes
  expect web().fit(running(executable("/bin/other", 3))) == :no
}

test "a program that an upgrade replaced or removed still fits" {
  expect web().fit(running(executable("/opt/v2/webd", 1, is_deleted: true))) == :yes

  uninstalled = Service { ..web(), installed: none }
  expect uninstalled.fit(running(executable("/bin/web", 1, is_deleted: true))) == :yes
  expect web().fit(running(executable("/bin/other", 1, is_deleted: true))) == :no
}

test "a name alone is never more than a maybe" {
  expect web().fit(running(executable(each("/opt/v1/webd", "/opt/v2/webd", "/tmp/web"), 1)))
    == :maybe
  expect web().fit(running(executable("/bin/other", 3), "/bin/web --port 80")) == :maybe
  expect web().fit(Process { pid: 9, name: "web", args: ["title", "--port", "80"] }) == :maybe
  expect web().fit(Process { pid: 9, name: "cron", args: ["cron", "--port", "80"] }) == :no
  expect web().fit(Process { pid: 9, name: "web", program: :kernel }) == :no
}

test "a long name is compared as far as Linux keeps it" {
  journal = Service { ..web(), real_path: "/lib/systemd-journald" }
  expect journal.shares_name_with(Process { pid: 9, name: "systemd-journal" })
}

test "the arguments have to match, and may be unknown" {
  program = executable("/opt/v2/webd", 2)
  expect web().fit(running(program, "web -d --port 80 -v")) == :yes
  expect web().fit(running(program, each("web", "web --port 8080", "web --port 1 -n 80"))) == :no
  expect web().fit(running(program, "")) == :maybe
}

test "a pattern may have wildcards" {
  expect has_args(["nginx: master process /usr/sbin/nginx"], ["nginx: master*"])
  expect not has_args(["nginx: worker process"], ["nginx: master*"])
  expect has_args([`a\b*`], [`a\\b\*`]) and not has_args([`a\b`], [`a\b`])
  expect has_args([], []) and has_args(["a"], []) and not has_args([], ["*"])
}
