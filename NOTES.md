# Notes

## Rules that must always hold
1. A matching number alone never proves that a service is alive.
2. No process is assigned to two services, whatever folders their files are in.
3. An ambiguous case is left untouched.
4. A file found changed since the audit is skipped during repair.
5. A running service never loses a file that correctly names it, nor any unlisted file that names it,
   whatever the clock says.
6. An audit changes no PID file, and no process is ever signaled, except by Linux itself if it holds a
   write lease on a PID file that's read.
7. A file known to be locked is never replaced or deleted.
8. Looking for a lock never makes a service's own attempt to take it fail.
9. A repair changes nothing outside FOLDER, even if a subfolder is swapped for a link while it runs.
10. A file is never called live for, or pointed at, a process that isn't its listed user's.
11. An unlisted PID file is only ever removed, and only if its audit was given `--remove-unlisted` and
    its removal is still in the plan.
12. A service is never called stopped while an inspected process may be it, unless that's another
    service's. With no file that names it, a process under another name doesn't count if it runs
    another program, even with the listed `args`, or if its program can't be read and none are listed.
    Otherwise an editor or a `grep`, or any other user's process, would hold up corrections.

## Other rules

### Listings
- In `args`, a backslash makes the next character literal. So double one that's in a word, and again for
  JSON.
- A `user` in quotes is always a name, and the first line of /etc/passwd that has it counts. A repair
  looks it up again. A number needn't be in that file, and is at most 4,294,967,294.

### Files and folders
- The number is on a file's first line. Blank lines after it don't count as further lines.
- A service's file is unreadable if its path goes through a link, a plain file or a folder that can't
  be entered. In a folder that can be entered but not listed, it's read, but its writers can't be seen
  and a repair of it fails.
- Either command names on standard error a subfolder that it can't list or enter, and that alone is no
  reason to exit with 1. A link, a plain file or a missing folder isn't named.
- Files are told apart by their paths, so a folder that's mounted in two places counts as two.
- Unlisted files follow the services, in byte order of their paths, both in the report and among the
  corrections.
- An unlisted file whose process has exited is a leftover even if that process's children live on.

### Times
- A file's time is its modification time.
- A clock that was set forward can't be told from an old file. Beyond the slack, a file that names
  the right program is ambiguous, and an unlisted service's own file is called recycled.
- A file dated in the future says nothing about order. It's live if all else agrees, and is ambiguous
  if it names a process that's no service's.
- A number that's reused within `--clock-slack` can't be shown to be recycled. If it's now another
  service's, or a stranger's that's no more than two seconds newer than a lone fork, the file is
  misdirected, and is rewritten for that fork, though it may be just a worker.
- A stranger that started within two seconds of the service came with it. So after
  `service | logger & echo $! > file`, the file is rewritten.

### Programs and names
- A zombie has exited. A process whose main thread has ended has the program, arguments and users of
  one of its other threads.
- A program that an upgrade deleted or replaced still counts, so long as the listed path's links still
  lead to where it was. One that merely has the same name, such as an older version or a container's
  copy, makes the case ambiguous.
- A process goes by the last part of `program` as listed if that's its name, of which Linux keeps 15
  bytes, or the last part of its command line's first word. With no `args`, one that doesn't is
  ambiguous, unless the file already names it. So if one executable serves under several names, as
  BusyBox does, match the name too, as in `["*syslogd"]`.
- A file that names a process whose program can't be read is ambiguous, unless that's newer than the
  file and `args` rule it out. So without root, list `args` to have other users' numbers called
  recycled. Such a process that has the listed `args` makes the case ambiguous under any name, unless
  the file is live, or its users or `--tree` rule it out.

### Users
- A process only may be the service if just one of its real and effective users is the listed one, if
  both are root, or if they can't be read, and the case is then ambiguous. Any other user's process holds
  up no correction.
- The listed user may be wrong, so a file is ambiguous if it names a process that fits in all but its
  user, another user's lookalike, or another user's process whose program can't be read. That's so
  whatever the clock says, and even if it's another service. Users play no part in who is a worker, or a
  child of the service.

### Workers, launchers and trees
- A fork in its parent's session is a worker, and a file that names it is rewritten for the parent.
  If the parent is just a monitor, give `args` that only the child matches, or decline the correction.
- Such a fork is ambiguous if its parent only may be the master. That's a parent with the service's
  program and arguments that can't be read. Or its program can't be read, `args` don't rule it out, and
  it has the program's name, the listed `args`, no readable arguments or no main thread. A parent that
  hidepid conceals doesn't count, since it may be an init that has adopted the service.
- A worker that outlived its master looks just like a daemon that detached by forking twice: it's a fork
  that doesn't lead its own session. While there's one, a file whose number has exited or been recycled
  is ambiguous, so such daemons get fewer corrections. With no file, or an empty one, the fork is still
  given a record, which hides the crash if it was only a worker.
- A child that fits its parent's service, but ran the program afresh or left the session, may be a
  successor, so a file that names it is ambiguous. If the trees or its users rule that parent out, the
  child may be the service even with no such file, but is too uncertain to be given a record.
- A running launcher is the parent of the one process that can be the service. An older version that
  starts its own successor counts as its launcher, since nothing tells the two apart once it has set
  its title. Any other wrapper that matches `args`, such as its grandparent, may be an older version,
  whatever its time, user or tree.
- A process that only may be a service, such as a surviving fork, isn't counted as that service's.
  So another service's file that names it is taken to name a stranger, and isn't removed.
- A tree includes the sessions and groups that its processes lead, and its root may have exited if one
  of those lives on. Any other orphan that it could have started is live if a file names it, but is too
  uncertain to be given a record.
- A service that runs only outside the trees, or that /proc's hidepid conceals, counts as not
  running, though a file that names its process is ambiguous.
- If an unlisted file names a service's one candidate, however old that file is, the service's reason
  ends as in `the service may be 2718, which old.pid names`, with the first such file in the report.
  That's so even if the service's own file names the candidate too, unless it's live.

### Locks and writers
- A file that isn't live or unreadable is ambiguous while it's known to be open for writing, or any
  process holds a lock on it by flock or fcntl. A lease isn't a lock.
- Linux tells only root and the file's owner about writers, by a lease that lasts some microseconds. A
  non-blocking open for writing fails if it comes just then, even one that's made in order to lock the
  file.
- Locks are read from /proc/locks. If that's there but can't be read, neither command runs. On a disk
  whose files don't have their mount's device number, such as Btrfs, a lock on any file with the same
  inode number counts.
- Besides those in README.md's limits, these locks can't be seen:
  - Any, on a system that has no /proc/locks.
  - In a PID namespace, one that was taken outside it, or by a process that has since exited and left
    the descriptor to another, as `flock 9` does in a script.
  - One that's taken after a repair's last look, through a descriptor that was already open to read.
  - Rarely, one that's missed because dozens of others are freed just as the list is read.

### Plans and repairs
- `--plan` may be a link, unless it leads into the folder, even to a missing file. It can't be a hard
  link to a file in any searched folder, or a descriptor that's open on one.
- A plan records whether its audit was given `--remove-unlisted`. One that doesn't say wasn't.
- A plan is refused after a reboot.
- A repair waits up to 30 seconds for another. It locks only FOLDER, since a service may lock its own
  folder.
- A file has changed if its inode, size, modification time, mode, owner, group or first 4,096 bytes have.
- A rewritten file keeps its mode and group, and its owner too if root repairs it. A new one has mode 644
  less the umask, and by default belongs to whoever repairs.
- Rewriting fails on a disk that can't swap two names, such as NFS. Nothing is synced.
- After any change, a failure makes the repair exit with 1, and if its report is lost, it says so on
  standard error. Deleting a file aside, or leaving one there, counts as a change. One that has changed
  nothing and loses its report exits with 2.

### Files aside
- A repair moves the old file to `.NAME.pidaudit-aside`, in the file's own folder, and puts it back if
  it has just changed or been locked, unless the service has written or locked a newer one since. Its
  own draft then goes to `.NAME.pidaudit-undo`. One that's killed may leave those there. So does one
  that can't put a file back, and it says where that is. No service's file may have such a name.
- A repair tidies every searched folder. Of the files aside that README.md lets it delete, it keeps only
  two kinds. One is unlisted and given up by the plan, but names a running process other than a thread or
  the kernel's. The other names its correction's process, but isn't just what the repair is now to write.
- A file aside that's kept is never restored, so its service is without its file until it's moved back.
  A repair lists it, skips that file's correction and exits with 1. An audit doesn't list it.
- A file aside in a subfolder that can't be deleted is listed too, and doesn't stop the repair.
