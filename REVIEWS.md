# Reviews

## 2027-01-06, at a4d1456

Ran the built program as root, against real processes, mostly with `--remove-unlisted`. Tried odd
names, contents, file times and options; links, pipes and sockets; swapped and duplicate records;
files changed, locked or declined after the audit; plans that were piped or cut short; killed and
simultaneous repairs; and 10,000 files or folders. A clock jump was imitated by backdating files.
Other users and PID namespaces weren't tried.

### Bugs

1. **A running service loses its file if the folder that's named like it is FOLDER itself.**
   - Input: start a copy of `sleep` named `dovecot`, put its number in `run/dovecot/master.pid`, and
     backdate that by an hour, as if the clock had been set forward. With `[]` in s.json, run
     `audit run/dovecot s.json --remove-unlisted --plan p.json`, then `repair run/dovecot p.json`.
   - Right answer: no correction, which is what `audit run` gives for the same file. README.md says
     that a recycled file isn't offered if its process "is named like the file or its folder", and
     rule 5 that a running service never loses a file that correctly names it.
   - It did: `master.pid  remove  done`, with exit code 0, while the service ran. An absolute FOLDER
     gets the same offer.
2. **A repair takes minutes on a machine that has many locks on other files.**
   - Input: 10,000 unlisted files that name an exited process, while another process holds 3,000
     fcntl locks on files outside FOLDER, as a mail or file server may. Audit with
     `--remove-unlisted --plan`, and repair.
   - Right answer: seconds. The audit takes 0.3 s with those locks, and the repair 1.2 s without them.
   - It did: the right removals, in 162 s. With 2,000 files, it took 0.3 s with no locks, 9 s with
     1,000 and 37 s with 3,000.

### For the owner to decide

README.md or NOTES.md allows each of these, and each was seen:
- After a clock jump, a running `redis-server`'s own `6379.pid` is offered for removal, against rule 5.
  That's the open question in NOTES.md, but it's wider than "nothing like its file's" suggests:
  `prod-redis.pid` and `.redis.pid` are offered too.
- An unlisted `mydaemon.pid` that names an exited launcher is removed while `mydaemon` runs on.
- A true leftover isn't offered if a listed service now has its number, even one whose own file is
  live, or if three letters happen to match, as with `redmine.pid` and `redis-server`. The ticket asks
  for these, and the report doesn't say why they stay.
- If a listed path goes through a link, as with `web.pid -> web/web.pid` or `web -> web-1`, the file
  behind it counts as unlisted. A stale one was removed though two processes could be the service,
  which would have been ambiguous under its real path.
- A file that rightly names a monitor's forked child is rewritten for the monitor.
- With no file, a lone fork whose parent has exited is offered a record, which may hide a crash.
- With `--tree`, a service that runs outside the tree "wasn't found", and its stale file is offered
  for removal.
- An audit can refuse a service's non-blocking open for writing, which breaks rule 8 if that was to
  take a lock. One open in 23,220 failed, during 500 audits.
- A killed repair left 3,015 recycled leftovers aside. A new audit's plan didn't clear them, but listed
  each as maybe a running service's, and exited with 1. Only the old plan clears such files, and
  auditing again with the same `--plan` overwrites it.

Neither page named these two, which are rare:
- An audit opens each file, so Linux sends SIGIO to a process that holds a write lease on it, as it
  would for any reader. Rule 6 says that no process is signaled. One with no handler was killed, and
  the same audit called its file stale.
- A leftover whose name has 240 bytes or more is offered, but its removal fails, and it stays.
