// Ways to disturb a command at each of its file calls.
import sim
import server/scenarios { CommandResult, main_host, run_command }

// One run of a command, with what `prepare` and `act` returned.
pub data Interrupted<P, A> { prepared: P, acted: A, outcome: CommandResult }

// Runs the command once for each of its file operations, and does `act` just before that one.
// `prepare` comes before each run, and `check` after it.
pub fn interrupt_each_step<P, A>(
  command: Str,
  prepare: fn() -> P,
  act: concurrent fn() -> A,
  check: fn(Interrupted<P, A>),
) {
  var operation = 1
  loop {
    prepared = prepare()
    (outcome, some(acted)) =
      sim.pause_at_file_operation(operation, 1m, () => run_command(command), _ => act()) else break
    check(Interrupted { prepared, acted, outcome })
    operation += 1
  }

  expect operation > 20  // So the pauses did happen.
}

// Which file calls may fail. Every command that's tried makes more than `fewest` of them.
pub table Calls | fewest: Int {
  any_kind      | 20
  changes       | 3
}

// Has one call fail, after this many good ones, or none at all. Returns whether the failure that
// was set before has happened.
pub fn set_failure(calls: Calls, good_calls: Int?) -> Bool {
  failing: List<Int> = if good_calls is some(count) { [count] } else { [] }
  main_host().edit_disk(disk => match calls {
    :any_kind => replace(edit disk.failing_calls, failing).is_empty()
    :changes => replace(edit disk.failing_changes, failing).is_empty()
  })
}

// One run of a command, with what `prepare` returned.
pub data Faulted<P> { prepared: P, has_failed: Bool, outcome: CommandResult }

// Does `command` once for each of its calls, with that one failing, and then once with no failure.
// `prepare` comes before each run, and `check` after it.
pub fn fail_each_call<P>(
  calls: Calls,
  prepare: fn() -> P,
  command: fn() -> CommandResult,
  check: fn(Faulted<P>),
) {
  var good_calls = 0, has_failed = true
  while has_failed {
    prepared = prepare()
    _ = set_failure(calls, good_calls)
    outcome = command()
    has_failed = set_failure(calls, none)
    check(Faulted { prepared, has_failed, outcome })
    good_calls += 1
  }

  expect good_calls > calls.fewest  // So the failures did happen.
}
