// Gathers the facts for an audit from the folder and the running machine.
import io
import json { Json }
import time
import ./matching { Facts }
import ./pid_files { Pid }
import ./procfs
import ./services { Listing }
import ./trees { Trees }

// What the administrator asked to have audited.
pub data Scope is Json { services: List<Listing>, roots: List<Pid>, clock_slack: time.Milliseconds }

pub fn survey(folder: io.Folder, scope: Scope) -> Facts {
  expected = services.resolve(scope.services)

  // The files come first. Otherwise a service that started in between would have a file and no
  // process, and would look stale.
  files = pid_files.read_all(folder, scope.services.map(listing => listing.file))
  snapshot = procfs.read_snapshot(files.filter_map((_, file) => file.number()))

  Facts {
    services: expected,
    files,
    snapshot,
    trees: Trees(snapshot, scope.roots),
    clock_slack: scope.clock_slack,
  }
}
