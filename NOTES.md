# Notes

## Open questions
- **Should clearing a duplicate look ahead too?** Duplicates go before any host is relieved. If all
  of a service's copies are on overfull hosts, the one that's cleared may be the only one that could
  have stayed, and the service is left with none.
- **Should room that's being freed be held for a service with no copy?** Rule 7 goes by the room that
  a pass finds. While a stop is under way, a smaller service's second copy can take part of the room
  that the other was waiting for.
- **Is a pass that's dated in the future out of date?** It isn't. So if the clock is set back after
  the reconciler has died, `status` takes that much longer to notice.

## Rules that must always hold
1. A copy is never started on a host unless it fits in that host's declared memory, beside
   everything that's confirmed or pending there.
2. A start that got no answer is never repeated until its host has been asked what became of it,
   even across a crash of the reconciler. If that host stays silent, rule 4 applies to the copy.
3. When what's running matches the declaration, a pass sends no commands.
4. A silent host's copies are replaced once the grace period is over, and not before, unless
   they'd be replaced anyway, for a repair or a new size.
5. Clearing duplicates or emptying a host never takes a service below its declared number of
   running copies. Only a host that's over its declared memory can lose a needed copy.
6. A missing copy is started if any host can take it, and otherwise the status says why each
   host can't.
7. No pass gives one service a second copy in room that another, left with none, could have had,
   unless that other keeps failing to start.
8. `status` never exits with 0 on a pass that's out of date.

## Other rules
- Agents answer the two HTTP calls in README.md, with no sign-in. Rules 1, 2 and 5 rely on an agent
  that keeps to them, and above all on its refusing orders that arrive after a later report.
- If a host's memory is lowered below what it runs, copies are stopped until the rest fit, even if
  they have nowhere else to go.
- A repair waits for room. A copy that fits nowhere else keeps running, and the status says why.
- A copy that stays `starting` is waited for, and never replaced. A stop that's refused is asked for
  again in each pass, so an overfull host can stay overfull.
- A new copy goes to the host with the fewest copies of its service, and then the most free memory.
  Copies share a host if they have to, and are never moved just to spread them or to make room.
- Services with no copy at all are placed first, and then larger ones before smaller. A running copy
  counts even if it's due to be replaced.
- If that order would leave a service with no copy, though a host had room for one before the pass's
  starts, each service with none first gets one where it fits, and then the rest are placed. In both
  rounds larger services go first, and ties go in declared order. A service that has lost its place
  by failing has no part in this, and still goes last.
- After three passes in which a service fails to start on a host, other hosts are tried first. Once
  that's so of every host with room for it, other services are placed first, and it's tried in the
  room that's left, so a short outage can cost it its room for good. That's forgotten once all the
  service's copies are running.
- Of duplicates, one that's still starting goes before any that's running. Then the order is: on an
  overfull host, due to be replaced, on the host with most copies of it, on the fullest host. For a
  running duplicate, only a host's running copies are counted.
- A starting copy on a host that's within its memory is kept if an overfull host loses the copy that
  made it a duplicate.
- Overfull hosts are relieved in declared order. Each spares a service's last running copy if it can,
  and next a running copy whose service's other running copies are all on other hosts that are still
  overfull. Of copies that rank alike, it loses the smallest that frees enough, or else the largest.
- If an overfull host then has room for a needed copy that it was to lose, it keeps that one. Each
  service with none running gets one back first. The rest go first to the one that had the fewest.
- A host isn't overfull if the copies that it's already stopping free enough.
- A copy holds its memory until a report no longer lists it, so its room is reused in a later pass.
- A resized copy keeps running at its old size for as long as there's no room for its replacement.
  A resize may leave on one host the copies that were spread over several.
- The grace period runs by the wall clock from the first unanswered call, and survives a restart. If
  the clock is set back to before that call, it starts again.
- A report that can't be read, lists an id twice or names another host counts as silence.
- A host that has never answered is taken to be empty, so its silence holds nothing up. With a new or
  lost state folder, what it runs is started elsewhere with no grace period.
- A silent host doesn't keep the status from matching, once all the copies are running elsewhere.
  That goes for one in repair too, though it may still be running copies.
- A pass's age runs by the wall clock from when its reports were in. A state that was saved with no
  interval or timeout is judged by the defaults.
- If `run` finds before a pass that its state folder was removed or replaced, it takes over the new
  one, with any state that's there. If that's in use or damaged, it exits, as it would at its start.
  A pass that's under way doesn't notice.
- Names are made of ASCII letters, digits, `-`, `_` and `.`. A `memory_mb` is 1 to 4,000,000,000.
