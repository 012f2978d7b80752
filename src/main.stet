// pidaudit matches a folder of PID files against the running services.
import cli
import io
import ./audit
import ./pid_files { Pid }
import ./proposals
import ./report
import ./services
import ./survey { Scope }

const all_well: u8 = 0
const needs_attention: u8 = 1
const could_not_run: u8 = 2

// Matches a folder of PID files against the running services.
type Command =
  | audit(folder: cli.File, services: cli.File, AuditOptions)  // give each file a verdict

data AuditOptions {
  trees: List<Pid>,            // inspect only this process and what it started
  clock_slack: Duration = 1m,  // how far the clock may have been set since a file was written
} where clock_slack >= 0s, "--clock-slack can't be negative"

Command is cli.Cli
AuditOptions is cli.Cli { trees as "--tree PID" }

fn run_audit(folder: Path, services_file: Path, options: AuditOptions) -> u8 {
  scope = Scope {
    services: services.read_listings(services_file),
    roots: options.trees,
    clock_slack: options.clock_slack,
  }

  facts = survey.survey(io.Folder.open_to_read(folder), scope)
  findings = audit.audit(facts)
  corrections = proposals.propose_all(findings, facts.snapshot)
  io.write_stdout(report.findings_table(findings) + report.corrections_table(corrections))
  if findings.any(finding => finding.needs_attention()) { needs_attention } else { all_well }
}

fn run(command: Command) -> u8 {
  match command {
    :audit(folder, services_file, options) =>
      run_audit(folder.path(), services_file.path(), options)
  }
}

fn main() -> u8 {
  command = cli.read<Command>("pidaudit") catch e { return cli.report(e) }
  run(command) catch e { io.report(could_not_run, "pidaudit: {e}") }
}
