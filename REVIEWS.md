# Reviews

## 2027-01-06, at a4d1456

Ran the built program as root, against real processes, mostly with `--remove-unlisted`. Tried odd
names, contents, file times and options; links, pipes and sockets; swapped and duplicate records;
files changed, locked or declined after the audit; plans that were piped or cut short; killed and
simultaneous repairs; and 10,000 files or folders. A clock jump was imitated by backdating files.
Other users and PID namespaces weren't tried.

### Bugs

1. **A running service loses its file if the folder that's named like it is FOLDER itself.**
   - Input: start a copy of `sleep` named `dovecot`, put its number in `run/dovecot/master.pid`, and
     backdate that by an hour, as if the clock had been set forward. With `[]` in s.json, run
     `audit run/dovecot s.json --remove-unlisted --plan p.json`, then `repair run/dovecot p.json`.
   - Right answer: no correction, which is what `audit run` gives for the same file. README.md says
     that a recycled file isn't offered if its process "is named like the file or its folder", and
     rule 5 that a running service never loses a file that correctly names it.
   - It did: `master.pid  remove  done`, with exit code 0, while the service ran. An absolute FOLDER
     gets the same offer.
2. **A repair takes minutes on a machine that has many locks on other files.**
   - Input: 10,000 unlisted files that name an exited process, while another process holds 3,000
     fcntl locks on files outside FOLDER, as a mail or file server may. Audit with
     `--remove-unlisted --plan`, and repair.
   - Right answer: seconds. The audit takes 0.3 s with those locks, and the repair 1.2 s without them.
   - It did: the right removals, in 162 s. With 2,000 files, it took 0.3 s with no locks, 9 s with
     1,000 and 37 s with 3,000.

### For the owner to decide

README.md or NOTES.md allows each of these, and each was seen:
- After a clock jump, a running `redis-server`'s own `6379.pid` is offered for removal, against rule 5.
  That's the open question in NOTES.md, but it's wider than "nothing like its file's" suggests:
  `prod-redis.pid` and `.redis.pid` are offered too.
- An unlisted `mydaemon.pid` that names an exited launcher is removed while `mydaemon` runs on.
- A true leftover isn't offered if a listed service now has its number, even one whose own file is
  live, or if three letters happen to match, as with `redmine.pid` and `redis-server`. The ticket asks
  for these, and the report doesn't say why they stay.
- If a listed path goes through a link, as with `web.pid -> web/web.pid` or `web -> web-1`, the file
  behind it counts as unlisted. A stale one was removed though two processes could be the service,
  which would have been ambiguous under its real path.
- A file that rightly names a monitor's forked child is rewritten for the monitor.
- With no file, a lone fork whose parent has exited is offered a record, which may hide a crash.
- With `--tree`, a service that runs outside the tree "wasn't found", and its stale file is offered
  for removal.
- An audit can refuse a service's non-blocking open for writing, which breaks rule 8 if that was to
  take a lock. One open in 23,220 failed, during 500 audits.
- A killed repair left 3,015 recycled leftovers aside. A new audit's plan didn't clear them, but listed
  each as maybe a running service's, and exited with 1. Only the old plan clears such files, and
  auditing again with the same `--plan` overwrites it.

Neither page named these two, which are rare:
- An audit opens each file, so Linux sends SIGIO to a process that holds a write lease on it, as it
  would for any reader. Rule 6 says that no process is signaled. One with no handler was killed, and
  the same audit called its file stale.
- A leftover whose name has 240 bytes or more is offered, but its removal fails, and it stays.

## 2027-01-06, second review, at 476cf66

Looked mostly at listed services, as root and against real processes. Tried upgrades, rewritten titles,
subreapers, surviving workers, odd process names, wildcards, `user` values and a number that was really
reused; ACLs, failed writes and locks with waiters; 400 restarts during repairs; and 3,000 services or
100,000 leftovers, which took seconds. Programs were hidden by dropping the audit's capabilities, and
a clock jump was imitated by backdating. Other users' processes and namespaces weren't tried. The code
hasn't changed since the review above, so its two bugs are still open.

### Bugs

1. **After an upgrade, a running service that has set its title loses its own file.**
   - Input: copy perl to `bin/perl5.36` and `bin/perl5.38`, and link `bin/perl` to the first. Start
     `bin/perl -e '$0="spamd"; sleep 100'`, put its number in `spamd.pid`, and list the link with
     `"args": ["spamd"]`. That's live. Point the link at `perl5.38`, and delete `perl5.36`. Then either
     start a second copy, or backdate the file by an hour. Audit and repair.
   - Right answer: live or ambiguous, and no correction, by rule 5 and NOTES.md's "A program that an
     upgrade deleted or replaced still counts". A process that keeps its title is ambiguous here.
   - It did: `misdirected  2308 isn't the service`, and with a second copy, `rewrite for 2311  done`.
     The backdated file was `recycled` and removed, and the next audit said `stopped`, with exit code 0.
     2308 ran throughout. Renaming the program to `.old` and installing a new one gets the removal too.
2. **A running service is called stopped if it has set its title and its program can't be read.**
   - Input: start `/usr/bin/perl -e '$0="spamd"; sleep 100'`, and list `/usr/bin/perl` with
     `"args": ["spamd"]`. Audit without CAP_SYS_PTRACE, which root in a container often lacks, first
     with no file, and then with one that names an exited process.
   - Right answer: ambiguous, as it is if the file names that process, or if the title isn't set. The
     arguments match, and README.md says that a file is "removed only if none can" be its service.
   - It did: `stopped`, with exit code 0 and no warning, and then `stale` and `remove  done`.
3. **`--tree` loses a service that the tree started, if a subreaper in the same session adopts it.**
   - Input: a process sets PR_SET_CHILD_SUBREAPER, as a supervisor may, and starts
     `sh -c '(webd &); exec sleep 100'` in its own group. List `webd`, and give that shell as `--tree`.
   - Right answer: live if the file names it, and otherwise ambiguous, as when process 1 adopts it.
     NOTES.md says so of "any other orphan that it could have started".
   - It did: `fits, but is outside the inspected trees` for the right file, `stopped` with exit code 0
     for none, and `remove  done` for a stale one.
4. **A worker is called the service if its master's main thread has ended.**
   - Input: a listed program forks a worker, starts a thread, and calls `pthread_exit` from `main`.
     Its file names the worker.
   - Right answer: misdirected or ambiguous. NOTES.md says that a fork in its parent's session is a worker.
   - It did: `live  2185 is the service`, with exit code 0. A file that named the master was ambiguous.
5. **A deleted program stops counting if its listed path goes through a linked folder,** as `/bin` often is.
   - Input: with the link `bin/l -> usr`, list and start `bin/l/food`, record it, and delete the program.
   - Right answer: live, by the line of NOTES.md in bug 1, as it is when `bin/usr/food` is listed.
   - It did: ambiguous, with exit code 1. A stale file got no rewrite. Nothing was lost.

### For the owner to decide

Each was seen, and neither README.md nor NOTES.md clearly rules it out:
- A repair can stop a service from starting. One that had yet to write its file was given a record,
  so its own exclusive create failed, and it exited.
- After a master was killed, its file was rewritten for a lone child that had called `setsid` or run
  the program afresh, as an sshd session does. The next audit said live, which hides the crash. With no
  `args`, a one-off run such as `prog -t` is offered the file too.
- List one program twice, with no `args` for `a.pid` and `--port 6380` for `b.pid`, and run only the
  second. If `a.pid` names it and `b.pid` is absent, they're live and stopped, with exit code 0.
- A file is live if it names a helper that the service ran through a shell, with the same program and
  script. A direct child would be ambiguous.
- A mistyped `program`, or one with a slash at its end, gets no warning, and with no file the service is
  stopped. After a clock jump, a wrong `program` or `args` has its right file offered for removal.
- If workers have their own title, as nginx's do, a file that names one which started three seconds
  after the master is ambiguous, and isn't rewritten for the master.
- A plan copies the start of each file that it corrects. The second line of a file with mode 600 ended
  up in a plan with mode 644.
- While any process holds a shared flock on FOLDER, a repair waits 30 s and exits with 2.
