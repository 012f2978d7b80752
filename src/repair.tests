// These begin where the repair's own audit ends, with a correction that it has proposed.
import system { FakeDisk }
import ./proposals { Target }

with Fs, Disk, FileInfo, FileControl = FakeDisk.new()

fn put(path: Str, text: Str) { Fs.files[path] = copy text.bytes }

fn put_process(pid: Int, start: Int, state: Str = "S") {
  put(
    "/proc/{pid}/stat",
    "{pid} (web) {state} 1 1 1 0 -1 0 0 0 0 0 0 0 0 0 20 0 1 0 {start} 0 0 0 1",
  )
}

fn folder() -> io.Folder { io.Folder.open_or_create("run") }

// Returns every file in the folder, as in "web.pid=10".
fn texts() -> List<Text> {
  io.list_names("run").map(name => "{name}={io.read_text("run/{name}").trim()}")
}

fn correction_to(target: Target?) -> Correction {
  Correction { file: "web.pid", was: pid_files.read_one(folder(), "web.pid").fingerprint(), target }
}

fn carry_out(correction: Correction) -> Outcome {
  outcome = apply(folder(), correction, [correction])
  clear_aside(folder())
  outcome
}

type Fate = running | gone | zombie | replaced

test "a file is written only if its process is still running" {
  if each(true, false) { put("run/web.pid", "99") }
  correction = correction_to(Target { pid: 10, start: 5 })
  before = texts()

  fate = each(Fate.all)
  match fate {
    :running => put_process(10, start: 5)
    :gone => {}
    :zombie => put_process(10, start: 5, state: "Z")
    :replaced => put_process(10, start: 6)
  }

  outcome = carry_out(correction)
  if fate is :running {
    expect outcome == :applied and texts() == ["web.pid=10"]
  } else {
    expect outcome == :outdated and texts() == before
  }
}

test "a file that's open for writing is skipped, though nothing is written yet" {
  put("run/web.pid", "99")
  put_process(10, start: 5)
  correction = correction_to(each(none, Target { pid: 10, start: 5 }))

  writer = io.open_to_write("run/web.pid")
  expect carry_out(correction) == :changed
  writer.write_at(0, "77")
  expect texts() == ["web.pid=77"]
}
