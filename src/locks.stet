// Finds out which files are locked, from Linux's list of them. Trying a lock would tell too, but a
// service that tried it just then would be refused.
import io

// Linux makes up to a page of /proc/locks at a time, and this is less than any page.
const piece_bytes = 4000

data Device { major: Int, minor: Int }

// For each locked inode number, the devices on which it's locked.
pub type Locks { devices: Map<u64, Set<Device>> = Map() }

// Linux packs the two numbers in this way for stat(2).
fn unpack(device: Int) -> Device {
  Device { major: (device >> 8) & 0xfff, minor: (device & 0xff) | ((device >> 12) & 0xf_ff00) }
}

fn parse_device(text: [u8], radix: Int) -> Device? {
  require 2 <= radix <= 16

  (major, some(minor)) = text.cut(':') else return none
  Device { major: try major.parse_digits(radix), minor: try minor.parse_digits(radix) }
}

// Reads a line such as "1: FLOCK  ADVISORY  WRITE 61 fe:00:1234 0 EOF". It's none for a lease, and
// for a process that's only waiting, whose second word is "->".
fn parse_lock(line: [u8]) -> (Device, u64)? {
  [_, kind, _, _, _, file, ..] = line.words().list() else return none
  if kind != "FLOCK" and kind != "POSIX" and kind != "OFDLCK" { return none }
  (device, some(inode)) = file.cut_last(':') else return none
  (try parse_device(device, 16), try inode.to_u64())
}

fn read_in_pieces(file: io.File, first_bytes: Size) -> List<u8> {
  var listing = List<u8>(), wanted = first_bytes
  loop {
    var piece = List.filled(wanted, u8(0))
    count = file.read_at(listing.size, edit piece)
    listing.extend(piece[..count])
    if count < wanted { return listing }
    wanted = piece_bytes
  }
}

// A lock that's freed between two pieces moves the later lines up, and one of them is then missed.
// So a long list is read again, with its breaks in other places.
fn read_listing() -> List<u8> {
  file = io.open("/proc/locks") catch io.Error { reason: :missing, .. } { return [] }
  listing = read_in_pieces(file, piece_bytes)
  if listing.size < piece_bytes { return listing }
  listing + read_in_pieces(file, piece_bytes / 2)
}

// This may wait some milliseconds for the kernel, so read it once for many files.
pub fn read_locks() -> Locks {
  claim never uses files except [files.read]

  var locks = Locks {}
  for line in read_listing().split('\n') {
    (device, inode) = parse_lock(line) else continue
    locks.devices.get_or_insert(inode, Set()).add(device)
  }

  locks
}

fn is_mounted(device: Device) -> Bool {
  // There's no /proc/self if /proc is another PID namespace's.
  mounts = io.read("/proc/self/mountinfo") catch io.Error { reason: :missing, .. } { return false }
  mounts.split('\n').any(line => {
    line.words().get(2) is some(word) and parse_device(word, 10) == device
  })
}

// Whether the file that has these numbers is locked.
pub fn Locks.has(self, device: Int, inode: Int) -> Bool {
  devices = @devices.get(u64.wrap(inode)) else return false

  // A lock is listed under its mount's device. Btrfs and some overlays give their files another,
  // and then there's only the inode to go by.
  devices.has(unpack(device)) or not is_mounted(unpack(device))
}
