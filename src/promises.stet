// What `audit` claims of its findings, in the terms that evidence.stet defines.
import ./audit { Finding }
import ./evidence
import ./matching { Facts }
import ./pid_files { Pid }
import ./services { Service }

// The finding is about this file. If that couldn't be read, it's called unreadable, and if it holds
// a number, it isn't.
spec fn is_about(facts: Facts, name: Str, finding: Finding) -> Bool {
  finding.name == name
    and facts.files.get(finding.name) == finding.file
    and (if finding.file is :unreadable(_) { finding.verdict() is :unreadable })
    and (if finding.file.number() is not none { finding.cause.verdict is not :unreadable })
}

// A matching number alone never proves that a service is alive.
spec fn is_live_only_if_borne_out(facts: Facts, service: Service, finding: Finding) -> Bool {
  if finding.verdict() is :live {
    finding.process() is some(pid) and evidence.bears_out(facts, service, pid)
  }
}

// A service is never called stopped while an inspected process may be it, unless that's another
// service's.
spec fn is_stopped_only_if_gone(facts: Facts, service: Service, finding: Finding) -> Bool {
  opaque
  if finding.verdict() is :stopped { evidence.leaves_only(facts, service, none) }
}

// A file is never live for a process that isn't its listed user's, nor is one taken for its
// service.
spec fn has_listed_user(facts: Facts, service: Service, finding: Finding) -> Bool {
  opaque
  if service.user is some(user) and finding.process() is some(pid) {
    facts.snapshot.running.get(pid)?.users is some(seen)
      and seen.real == user
      and seen.effective == user
  }
}

// A file that may be right is never called wrong, whatever the clock, the trees and the users say.
spec fn spares_right_file(facts: Facts, service: Service, finding: Finding) -> Bool {
  pid = evidence.number_for(facts, service) else return true
  if evidence.may_be_right(facts.snapshot, service, pid) { finding.verdict() is :live | :ambiguous }
}

// All that holds of the finding for the service at this index.
pub spec fn is_fair_to_listed(facts: Facts, index: Size, finding: Finding) -> Bool {
  some(service) = facts.services.get(index) else return false

  is_about(facts, service.listing.file, finding)
    and finding.matched is some(matched)
    and evidence.supports(facts, index, matched)
    and is_live_only_if_borne_out(facts, service, finding)
    and is_stopped_only_if_gone(facts, service, finding)
    and has_listed_user(facts, service, finding)
    and spares_right_file(facts, service, finding)
}

// A file that names an old version or a newcomer is ambiguous, unless that's some service already.
pub spec fn spares_rival(
  facts: Facts,
  service: Service,
  finding: Finding,
  is_assigned: fn(Pid) -> Bool,
) -> Bool {
  matched = finding.matched else return true
  pid = evidence.rival(facts, service, matched) else return true
  finding.cause.verdict is :ambiguous or is_assigned(pid)
}

// An unlisted file is never live. It's called stale or recycled only if it's empty, or its process
// seems to have gone.
pub spec fn is_fair_to_unlisted(facts: Facts, finding: Finding) -> Bool {
  is_about(facts, finding.name, finding)
    and finding.matched is none
    and match finding.cause.verdict {
      :live => false
      :stale => finding.file is :present(record)
        and (record.contents is :empty
          or (record.contents is :number(pid, _)
            and evidence.seems_gone(facts, record, pid)
            and not facts.snapshot.running.has(pid)))
      :recycled => finding.file is :present(record)
        and record.contents is :number(pid, _)
        and evidence.seems_gone(facts, record, pid)
      else => true
    }
}
