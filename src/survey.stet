// Gathers the facts for an audit from the folder and the running machine.
import io
import json { Json }
import time
import ./listings
import ./matching { Facts }
import ./pid_files { Pid }
import ./procfs
import ./services { Listing }
import ./trees { Trees }

// What the administrator asked to have audited.
pub data Scope is Json {
  services: List<Listing>,
  roots: List<Pid>,
  clock_slack: time.Milliseconds,
  remove_unlisted: Bool = false,
}

pub fn Scope.files(self) -> List<Text> { @services.map(listing => listing.file) }

pub fn survey(folder: io.Folder, scope: Scope) -> Facts {
  // The files come first. Otherwise a service that started in between would have a file and no
  // process, and would look stale.
  claim before pid_files.read_record(_, _, _) { procfs.read_snapshot never called }

  // The facts are just what was read, and each number in a file was looked up, even if /proc
  // doesn't list it.
  claim if succeeds {
    last pid_files.read_all(_, _) returned seen
      and identical(seen, result.files)
      and last procfs.read_snapshot(named) returned taken
      and identical(taken, result.snapshot)
      and every _, file in seen {
        if file.number() is some(pid) { named.has(pid) }
      }
  }

  claim if succeeds {
    listings.are_listed_as(result.services, scope.services)
      and listings.have_separate_files(result.services)
      and result.clock_slack == scope.clock_slack
  }

  claim if succeeds {
    every listing in scope.services { not pid_files.is_set_aside(listing.file) }
  }

  expected = listings.resolve(scope.services)
  files = pid_files.read_all(folder, scope.files())
  snapshot = procfs.read_snapshot(
    files.filter_map((_, file) => file.number()),
    with_users: expected.any(service => service.user is not none),
  )

  Facts {
    services: expected,
    files,
    snapshot,
    trees: Trees(snapshot, scope.roots),
    clock_slack: scope.clock_slack,
  }
}
