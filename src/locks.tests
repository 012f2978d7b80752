import system { FakeDisk }

with Fs, Disk, FileInfo, FileControl = FakeDisk.new()

// This is what stat(2) gives for 254:0, which is fe:00 in /proc/locks.
const disk = 65024

fn locks_in(listing: Str) -> Locks {
  Fs.files["/proc/locks"] = copy listing.bytes
  Fs.files["/proc/self/mountinfo"] = copy """
    32 2 254:0 / / rw,relatime - ext4 /dev/vda rw
    33 32 259:300 / /srv rw,relatime - ext4 /dev/nvme0n1 rw
    34 32 0:27 / /home rw,relatime - btrfs /dev/vdb rw
    """.bytes
  read_locks()
}

test "every kind of lock counts, for just its own file" {
  kind = each("FLOCK ", "POSIX ", "OFDLCK")
  locks = locks_in("1: {kind} ADVISORY  {each("READ", "WRITE")} {each(61, -1)} fe:00:7 5 9\n")
  expect locks.has(disk, 7) and not locks.has(disk, 8) and not locks.has(27, 7)
}

test "a lease isn't a lock, since another audit may have it" {
  expect not locks_in("1: {each("LEASE", "DELEG")}  ACTIVE    READ 61 fe:00:7 0 EOF\n").has(disk, 7)
}

test "large device and inode numbers are matched" {
  locks = locks_in("1: FLOCK  ADVISORY  WRITE 61 103:12c:18446744073709551615 0 EOF\n")
  expect locks.has(0x11_032c, -1) and not locks.has(disk, -1)
}

test "a file whose device is no mount's is matched by its inode" {
  locks = locks_in("1: FLOCK  ADVISORY  WRITE 61 00:1b:7 0 EOF\n")
  expect locks.has(40, 7) and not locks.has(40, 8)
}

test "a list of any length is read whole" {
  count = each(0, 1, 99, 100, 101, 200, 500)
  var listing = ""
  for inode in 0..count {
    listing += "1: FLOCK X READ 61 fe:00:{inode} 0 EOF".pad_end(39) + "\n"
  }

  locks = locks_in(listing)
  for inode in 0..=count { expect locks.has(disk, inode) == (inode < count) }
}

test "a kernel may have no list, but one that can't be read isn't taken to be empty" {
  expect not read_locks().has(disk, 7)

  _ = locks_in("")
  Fs.denied = ["/proc/locks"]
  expect read_locks() fails io.Error { reason: :denied, .. }
}
