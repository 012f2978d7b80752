import file_details
import system { FakeDisk }

with Fs, Disk, FileInfo, FileControl = FakeDisk.new()

fn put(paths: [Text]) {
  for path in paths { Fs.files["run/{path}"] = [] }
}

fn search_run(listed: [Text] = []) -> Search { search(io.Folder.open_to_read("run"), listed) }

test "the search goes one folder down, and into each listed file's own" {
  put(["top", "a/1", "a/b/2", "a/b/c/3", "a/b/c/d/4"])
  expect search_run().paths == ["a", "a/1", "a/b", "top"]
  expect search_run(["a/b/c/x", "a/b/c/y", "a/z", "z"]).paths
    == ["a", "a/1", "a/b", "a/b/c/3", "a/b/c/d", "top"]
}

test "paths are in byte order, whichever folder they're in, and even if they aren't text" {
  odd = system.decode_file_name([0x80])
  put(["a0", "a/x", "a.pid", "a-b/x", "B", "é", odd])
  expect search_run().paths == ["B", "a", "a-b", "a-b/x", "a.pid", "a/x", "a0", odd, "é"]
}

test "a link, a file and a missing folder aren't searched, and aren't said to be folders" {
  put(["file", "real/deep/x"])
  file_details.make_symlink("real", "run/link")
  file_details.make_pipe("run/pipe", 0o600)
  expect search_run(["link/x", "link/deep/x", "file/x", "file/deep/x", "gone/x"])
    == Search { paths: ["file", "link", "pipe", "real", "real/deep"], unsearched: [] }
}

test "a subfolder that can't be listed or entered is passed over" {
  put(["shut/x", "open/x"])
  file_details.chmod("run/shut", each(0, 0o400, 0o100))
  expect search_run() == Search {
    paths: ["open", "open/x", "shut"],
    unsearched: [Unsearched { folder: "shut", reason: :denied }],
  }
}
