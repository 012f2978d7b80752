// The file in which an audit hands its corrections to a later repair.
import error
import file_details
import io
import json { Json }
import ./processes { FileId }
import ./proposals { Correction }
import ./survey { Scope }

// A plan has the audit's scope, so that the repair can audit again in just the same way.
pub data Plan { boot_id: Text, folder: FileId, scope: Scope, corrections: List<Correction> }

pub Plan is Json { is_saved = true }

pub fn identify(folder: io.Folder) -> FileId {
  metadata = file_details.metadata_of(folder)
  FileId { device: metadata.device, inode: metadata.inode }
}

pub fn save(path: Path, plan: Plan) {
  claim never uses files except [io.save]
  claim before io.save(written, _) { identical(written, path) }

  io.save(path, json.pretty(json.encode(plan)) + "\n")
}

pub fn load(path: Path) -> Plan {
  json.decode_saved<Plan>(io.read(path)) catch json.Error(e) {
    fail error.other("{path} isn't a plan: {e}")
  }
}
