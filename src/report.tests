import ./examples { facts_of, naming, process, service }

type Seconds = Int where -100 <= it <= 100
type Slack = Int where 0 <= it <= 100

test "the report puts a process before or after its file only if the times do" (
  lag: Seconds,
  slack: Slack,
) {
  file = naming(10, Duration.from_seconds(-lag))
  named = process(10, each(:shell, :web))
  var facts = facts_of([service("web", :web)], [("web", file), ("x.pid", file)], [named])
  facts.clock_slack = Duration.from_seconds(slack)

  report = findings_table(audit.audit(facts))
  expect lag <= 0 or not report.contains("was running")
  expect lag > 0 or not report.contains("started after")
}
