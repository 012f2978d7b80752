import ./examples { facts_of, naming, process, service }
import ./pid_files { PidFile }

type Seconds = Int where -100 <= it <= 100
type Slack = Int where 0 <= it <= 100

test "the report puts a process before or after its file only if the times do" (
  lag: Seconds,
  slack: Slack,
) {
  file = naming(10, Duration.from_seconds(-lag))
  named = process(10, each(:shell, :web))
  var facts = facts_of([service("web", :web)], [("web", file), ("x.pid", file)], [named])
  facts.clock_slack = Duration.from_seconds(slack)

  report = findings_table(audit.audit(facts))
  expect lag <= 0 or not report.contains("was running")
  expect lag > 0 or not report.contains("started after")
}

// With so few numbers, the files often name the same process.
type Number = Int where 2 <= it <= 4

test "a service's line ends with an unlisted file just if that's the first to name its one candidate" (
  own: Number?,
  running: List<Number>,
  unlisted: List<Number>,
) {
  shift = each(0s, -1h)
  var files = List<(Text, PidFile)>()
  if own is some(pid) { files.push(("web", naming(pid, shift))) }
  for index, pid in unlisted { files.push(("{index}.pid", naming(pid, shift))) }

  findings =
    audit.audit(facts_of([service("web", :web)], files, running.map(pid => process(pid, :web))))
  lines = findings_table(findings).lines()
  expect lines.size == 1 + unlisted.size and lines[1..].all(line => not line.ends_with(" names"))
  if findings[0].matched is some(:unclear([pid]))
      and unlisted.find_where(named => named == pid) is some(first) {
    expect lines[0].ends_with(" {pid}, which {first}.pid names")
  } else {
    expect not lines[0].ends_with(" names")
  }
}
