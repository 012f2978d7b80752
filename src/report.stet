// Words the findings for the administrator.
import unicode
import ./audit { Finding }
import ./changes { Outcome }
import ./matching { Match }
import ./pid_files { Pid }
import ./proposals { Correction }

const max_shown_candidates = 5

fn list_candidates(candidates: [Pid]) -> Text {
  shown = candidates.first_items(max_shown_candidates).map(pid => "{pid}").join(" or ")
  others = candidates.size - max_shown_candidates
  if others > 0 { "{shown} or one of {others} more" } else { shown }
}

// For each number that an unlisted file holds, the first such file.
fn unlisted_by_number(findings: [Finding]) -> Map<Pid, Text> {
  var names = Map<Pid, Text>()
  for finding in findings {
    if finding.matched is none and finding.file.number() is some(pid) {
      _ = names.get_or_insert(pid, finding.name)
    }
  }

  names
}

// Returns none if the file's own number says it all.
fn whereabouts(matched: Match?, number: Pid?, unlisted: Map<Pid, Text>) -> Text? {
  match matched else return "no service is listed for it" {
    :recorded(_) => none
    :found(pid) => if pid == number { none } else { "the service is {pid}" }
    :unclear([pid]) if unlisted.get(pid) is some(name) =>
      "the service may be {pid}, which {name} names"
    :unclear([pid]) if pid == number => none
    :unclear(candidates) => "the service may be {list_candidates(candidates)}"
    :not_running => "the service wasn't found"
  }
}

fn explain(finding: Finding, unlisted: Map<Pid, Text>) -> Text {
  number = finding.file.number()
  var text = if number is some(pid) {
    "{pid} {finding.cause.phrase}"
  } else {
    Text(finding.cause.phrase)
  }

  if finding.file is :unreadable(reason) { text += ": {reason}" }
  if finding.verdict() is :ambiguous {
    if finding.other_users is some(users) {
      text += "; its real user is {users.real}, and its effective user is {users.effective}"
    }

    if finding.file.is_open() { text += "; it's open for writing" }
    if finding.file.is_locked() { text += "; it's locked" }
  }

  if whereabouts(finding.matched, number, unlisted) is some(more) { text += "; {more}" }
  if finding.verdict() is :missing and finding.file is :no_folder {
    text += "; its folder doesn't exist"
  }

  text
}

// The table replaces control characters, so a file's name can't forge a line.
pub fn findings_table(findings: [Finding]) -> Text {
  unlisted = unlisted_by_number(findings)
  rows: List<List<Text>> =
    findings.map(finding => [finding.name, finding.verdict().name, explain(finding, unlisted)])
  unicode.format_table(rows, [])
}

fn describe(correction: Correction) -> Text {
  target = correction.target else return "remove"
  if correction.was is none { "create for {target.pid}" } else { "rewrite for {target.pid}" }
}

pub fn corrections_table(corrections: [Correction]) -> Text {
  if corrections.is_empty() { return "" }

  rows: List<List<Text>> = corrections.map(correction => [correction.file, describe(correction)])
  "\nProposed corrections:\n" + unicode.format_table(rows, [])
}

fn describe_outcome(outcome: Outcome) -> Text {
  match outcome {
    :applied => "done"
    :changed => "skipped: the file has changed since the audit"
    :locked => "skipped: it's locked"
    :outdated => "skipped: an audit no longer proposes this"
    :failed(reason) => "failed: {reason}"
    :stranded(place, reason) => "failed: {reason}; the file may be at {place}"
    :obstructed(place) => "skipped: {place} is in the way"
  }
}

pub fn outcomes_table(corrections: [Correction], outcomes: [Outcome]) -> Text {
  require corrections.size == outcomes.size

  var rows = List<List<Text>>()
  for index, correction in corrections {
    rows.push([correction.file, describe(correction), describe_outcome(outcomes[index])])
  }

  unicode.format_table(rows, [])
}

pub fn kept_table(names: [Text]) -> Text {
  if names.is_empty() { return "" }

  rows: List<List<Text>> = names.map(name => [name])
  "\nLeft aside, and may be a running service's. Move each back or delete it:\n"
    + unicode.format_table(rows, [])
}
