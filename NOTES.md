# Notes

## Open questions
- **What do the agents speak?** The spec gives no protocol and asks only for the reconciler. So
  README.md defines two HTTP calls, with no sign-in. Rules 1, 2 and 5 rely on an agent that keeps
  to them, and above all on its refusing orders that arrive after a later report.
- **What if a host's memory is lowered below what it runs?** The spec says "never exceed", so copies
  are stopped until the rest fit, even if they have nowhere else to go. A typo in `memory_mb` can
  therefore take copies down.
- **What if a host in repair has a copy that fits nowhere else?** It keeps running there, and the
  status says why. The repair waits, and the service doesn't lose a copy.

## Rules that must always hold
1. A copy is never started on a host unless it fits in that host's declared memory, beside
   everything that's confirmed or pending there.
2. A start that got no answer is never repeated until its host has been asked what became of it,
   or has been silent for the whole grace period. That holds across a crash of the reconciler too.
3. When what's running matches the declaration, a pass sends no commands.
4. A silent host's copies are replaced once the grace period is over, and not before.
5. Clearing duplicates or emptying a host never takes a service below its declared number of
   running copies.
6. A missing copy is started if any host can take it, and otherwise the status says why each
   host can't.
