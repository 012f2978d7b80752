// What a scene can do to the simulated machine, and read back from it.
import file_details
import io
import system
import server/scenarios { main_host, run_command, write_file }
import ../examples { stat_line }
import ../pid_files { Pid }
import ../plan { Plan }

// `start` is in ticks since the boot. `forked_in` makes it a fork in that leader's session.
pub fn start_process(pid: Pid, program: Literal, start: Int = 0, forked_in: Pid? = none) {
  leader = forked_in else pid
  flags = if forked_in is none { 0 } else { 0x40 }
  stat =
    stat_line(pid, program, parent: 1, group: leader, session: leader, flags: flags, start: start)
  write_file("/proc/{pid}/stat", stat)
  write_file("/proc/{pid}/cmdline", "{program}\0")
  link_to("/bin/{program}", "/proc/{pid}/exe")
}

pub fn start_kernel_thread(pid: Pid) {
  set_users(pid, 0, 0)
  stat = stat_line(pid, "kworker", parent: 2, group: 0, session: 0, flags: 0x20_8040, start: 0)
  write_file("/proc/{pid}/stat", stat)
}

pub fn set_users(pid: Pid, real: Int, effective: Int) {
  write_file("/proc/{pid}/status", "Tgid:\t{pid}\nUid:\t{real}\t{effective}\t0\t0\n")
}

pub fn end_process(pid: Pid) {
  main_host().run_function(() => io.remove_tree("/proc/{pid}"))
}

pub fn link_to(target: Text, link: Text) {
  main_host().run_function(() => {
    io.remove(system.any_path(link))
    file_details.make_symlink(system.any_path(target), system.any_path(link))
  })
}

pub fn set_mode(path: Path, mode: Int) {
  main_host().run_function(() => file_details.chmod(path, mode))
}

pub fn set_time(path: Path, time: system.FileTime) {
  main_host().run_function(() => file_details.set_times(path, time, time))
}

pub fn backdate(path: Path) { set_time(path, system.FileTime.from_seconds(1000)) }

// Has /proc/locks show a lock on the file, as its only one.
pub fn lock(path: Path) {
  file = main_host().run_function(() => io.stat(path)) else panic("there's no such file")
  write_file("/proc/locks", examples.lock_line(file))
}

pub fn edit_plan(change: concurrent fn(edit Plan)) {
  main_host().run_function(() => {
    var saved = plan.load("plan")
    change(edit saved)
    plan.save("plan", saved)
  })
}

pub fn files_in(top: Path) -> List<Text> { main_host().run_function(() => examples.texts_in(top)) }

pub fn expect_refusal(command: Str, words: Str) {
  outcome = run_command(command)
  expect outcome.exit_code == 2 and outcome.stdout == "" and outcome.stderr.contains(words)
}
