// pidaudit matches a folder of PID files against the running services.
import cli
import error
import file_details
import io
import unix
import ./audit
import ./changes
import ./folders
import ./listings
import ./pid_files { Pid }
import ./plan { Plan }
import ./proposals
import ./repair
import ./report
import ./survey { Scope }

const all_well: u8 = 0
const needs_attention: u8 = 1
const could_not_run: u8 = 2

// Matches a folder of PID files against the running services.
type Command =
  | audit(folder: cli.File, services: cli.File, AuditOptions)  // give each file a verdict
  | repair(folder: cli.File, plan: cli.File)  // apply the corrections that an audit saved

data AuditOptions {
  trees: List<Pid>,            // inspect only this process and what it started
  clock_slack: Duration = 1m,  // how far the clock may have been set since a file was written
  plan: cli.File?,             // save the corrections here, for a later repair
  remove_unlisted: Bool,       // also propose to remove unlisted files that are left over
} where clock_slack >= 0s, "--clock-slack can't be negative"

Command is cli.Cli
AuditOptions is cli.Cli { trees as "--tree PID" }

// No command changes a file in any other way, or signals a process. Linux itself signals the holder
// of a write lease on a file that we open.
claim never uses files except [files.read, plan.save, io.Folder.open_to_edit, repair.repair]
claim never uses unix.ProcessControl
claim never uses plan.save except [run_audit]

fn check_plan_path(plan_file: Path, folder: Path, services_file: Path) {
  // A save follows a link to a missing file, which `is_within` doesn't.
  if io.is_within(plan_file, folder) or io.is_within(file_details.resolve_link(plan_file), folder) {
    fail error.other("--plan has to be outside the folder")
  }

  if io.is_same_file(plan_file, services_file) { fail error.other("--plan is the services file") }
}

// A hard link's path doesn't show where its other names are, and nor does a descriptor's.
fn check_plan_file(plan_file: Path, folder: io.Folder, scope: Scope) {
  if io.stat(plan_file) is some(file) and folders.has_file(folder, scope.files(), file) {
    fail error.other("--plan has to be outside the folder, and not a link to one of its files")
  }
}

fn run_audit(folder_path: Path, services_file: Path, options: AuditOptions) -> u8 {
  // An audit writes nothing but its plan.
  claim never uses files except [files.read, plan.save]
  claim if options.plan is none { plan.save never called }

  // The plan is written only where it was found to be outside the folder.
  claim before plan.save(path, _) {
    any io.is_within(checked, within) returned false {
      identical(checked, path) and identical(within, folder_path)
    }
  }

  // Nor is it written to a file that a searched folder was found to have, by whatever name.
  claim before plan.save(path, saved) {
    any io.stat(looked_at) returned found {
      identical(looked_at, path)
        and (found is none or any folders.has_file(_, listed, file) returned false {
          found == file and listed == saved.scope.files()
        })
    }
  }

  // What it saves is what its findings call for.
  claim before plan.save(_, saved) {
    last audit.audit(facts) returned findings and every correction in saved.corrections {
      any finding in findings {
        proposals.calls_for(finding, correction)
          or (options.remove_unlisted and proposals.clears(facts, finding, correction))
      }
    }
  }

  // The plan allows a repair to remove leftovers only if the audit was asked to.
  claim before plan.save(_, saved) { saved.scope.remove_unlisted == options.remove_unlisted }

  if options.plan is some(file) { check_plan_path(file.path(), folder_path, services_file) }

  scope = Scope {
    services: listings.read_listings(services_file),
    roots: options.trees,
    clock_slack: options.clock_slack,
    remove_unlisted: options.remove_unlisted,
  }

  folder = io.Folder.open_to_read(folder_path)
  if options.plan is some(file) { check_plan_file(file.path(), folder, scope) }

  facts = survey.survey(folder, scope)
  findings = audit.audit(facts)
  corrections = proposals.propose_all(findings, facts, scope.remove_unlisted)
  if options.plan is some(file) {
    boot_id = facts.snapshot.boot_id
    plan.save(file.path(), Plan { boot_id, folder: plan.identify(folder), scope, corrections })
  }

  io.write_stdout(report.findings_table(findings) + report.corrections_table(corrections))
  if findings.any(finding => finding.needs_attention()) { needs_attention } else { all_well }
}

fn repair_and_report(folder: Path, saved: Plan, edit has_changed: Bool) -> u8 {
  repair.Summary { outcomes, kept } =
    repair.repair(io.Folder.open_to_edit(folder), saved, edit has_changed)
  io.write_stdout(report.outcomes_table(saved.corrections, outcomes) + report.kept_table(kept))
  is_done = kept.is_empty() and outcomes.all(outcome => outcome is :applied)
  if is_done { all_well } else { needs_attention }
}

fn run_repair(folder: Path, plan_file: Path) -> u8 {
  saved = plan.load(plan_file)
  var has_changed = false
  repair_and_report(folder, saved, edit has_changed) catch e {
    if not has_changed { fail e }
    io.report(needs_attention, "pidaudit: files were changed, but the report is lost: {e}")
  }
}

fn run(command: Command) -> u8 {
  claim if command is :audit(_, _, _) { repair.repair never called }

  match command {
    :audit(folder, services_file, options) =>
      run_audit(folder.path(), services_file.path(), options)
    :repair(folder, plan_file) => run_repair(folder.path(), plan_file.path())
  }
}

fn main() -> u8 {
  // Once it has corrected or deleted a file, it doesn't end as if it couldn't run.
  claim if changes.change_file returned :applied or io.Folder.remove returned _ {
    result != could_not_run
  }

  command = cli.read<Command>("pidaudit") catch e { return cli.report(e) }
  run(command) catch e { io.report(could_not_run, "pidaudit: {e}") }
}
