# Notes

## Open questions
- **How are "the process trees to inspect" supplied?** I took them to be running trees, each named
  by its root's number. With none given, the whole machine is inspected.
- **How large a clock change is allowed for?** Linux keeps no record of them, so a clock that was
  set forward can't be told from an old file. The administrator gives an allowance. Beyond it, a
  file that names the right program is ambiguous, and is neither live nor removed.

## Rules that must always hold
1. A matching number alone never proves that a service is alive.
2. No process is assigned to two services.
3. An ambiguous case is left untouched.
4. A file found changed since the audit is skipped during repair.
5. A running service never loses a file that correctly names it.
6. An audit changes no PID file, and no process is ever disturbed.
