# Notes

## Rules that must always hold
Rules 1, 2 and 5 rely on agents that keep to README.md, and above all on their refusing orders that
arrive after a later report.

1. A copy is never started on a host unless it fits in that host's declared memory, beside
   everything that's confirmed or pending there.
2. A start that got no answer is never repeated until its host has been asked what became of it,
   even across a crash of the reconciler. If that host stays silent, rule 4 applies to the copy.
3. When what's running matches the declaration, a pass sends no commands. It doesn't match while a
   move is under way, a spread service is crowded or a copy is past its start limit.
4. A silent host's copies are replaced once the grace period is over, and not before, unless
   they'd be replaced anyway, for a repair or a new size.
5. Clearing duplicates, emptying a host or making a move never takes a service below its declared
   number of running copies. Only a host that's over its declared memory can lose a needed copy.
6. A missing copy is started if any host can take it, and otherwise the status says why each
   host can't.
7. No pass gives one service a second copy in room that another, left with none, could have had,
   unless that other keeps failing to start.
8. `status` never exits with 0 on a pass that's out of date.
9. No move begins while `max_moves` are under way, or a second for one service.
10. If nothing fails or changes, moves come to an end, with no whole service left crowded.
11. No copy is given up before its limit, without one, or when it's reported running, however late it
    came up. Rule 12 applies if it had been given up already.
12. A copy whose stop was accepted never counts toward its service again, even after a restart of the
    reconciler.
13. If nothing else changes, every host with room for a failing service keeps getting turns.

## Other rules
### Input and state
- Names are made of ASCII letters, digits, `-`, `_` and `.`. A `memory_mb` is 1 to 4,000,000,000.
- A report that can't be read, lists an id twice or names another host counts as silence. A missing
  receipt doesn't.
- A silent host doesn't keep the status from matching, once all the copies are running elsewhere.
  That goes for one in repair too, though it may still be running copies.
- If `run` finds before a pass that its state folder was removed or replaced, it takes over the new
  one, with any state that's there. If that's in use or damaged, it exits, as it would at its start.
  A pass that's under way doesn't notice.
- A state from an earlier build has no moves or waits, and the default interval and timeout, unless it
  records them. If it doesn't say otherwise, its `stopping` copies had their stops accepted, its
  `starting` ones have never run and are timed from the next pass that sees them, and its failed
  starts all date from one pass.

### Time
- A grace period runs from the first unanswered call, and a move's wait from the pass that saw the
  return or the failure. A copy's time runs from the pass that ordered it, or else from the first that
  found it starting, as after a restart. All three go by the wall clock, survive a restart of the
  reconciler, and start again if the clock is set back to before they began.
- A pass's age runs from when all its reports were in. A copy's limit is judged as of its own host's
  report, so waiting for other hosts isn't held against it. Its time runs on while its host is silent.

### Placing
- A new copy goes to the host with the fewest copies of its service, and then the most free memory.
  Copies share a host if they have to, and are never moved to make room. A resize may leave on one host
  the copies that were spread over several.
- Services with no copy at all are placed first, and then larger ones before smaller. A copy that's due
  to be replaced counts if it's running, but not if it has restarted.
- If that order would leave a service with no copy, though a host had room for one before the pass's
  starts, each service with none first gets one where it fits, and then the rest are placed. In both
  rounds larger services go first, and ties go in declared order. A service that has lost its place
  by failing has no part in this, and still goes last.
- A copy holds its memory until a report no longer lists it, so its room is reused in a later pass.

### Stopping
- Copies are given up before a pass's other stops are chosen.
- Of duplicates, one that's still starting goes before any that's running. Then the order is: on an
  overfull host, due to be replaced, on the host with most copies of it, on the fullest host. For a
  running duplicate, only a host's running copies are counted.
- A starting copy on a host that's within its memory is kept if an overfull host loses the copy that
  made it a duplicate.
- A host isn't overfull if the copies that it's already stopping free enough. Of copies that rank
  alike, an overfull one loses the smallest that frees enough, or else the largest.
- If it then has room for a needed copy that it was to lose, it keeps that one. Each service with none
  running gets one back first. The rest go first to the one that had the fewest.
- A stop that's refused is asked for again in each pass, so an overfull host can stay overfull.
- The status notes a restarted copy that's kept until it's replaced, as it does a running one.

### Failed starts
- Failed starts are counted by the pass, so three copies that fail together count as one would. Each
  counts once, in the pass that sees it, however often its stop has to be asked for.
- An ordered or starting copy that's next reported `stopping`, or isn't listed, fails with the reason
  `it never came up`, unless it was told to stop.
- A copy whose stop was accepted before its limit is never given up, and is no failed start.
- Each pass judges afresh, by the latest limit, and notes every copy that's still past it. One that was
  given up, but whose stop wasn't accepted, counts toward its service again if it comes up, or if it's
  no longer past a limit.
- A service loses its place once it has failed in three passes on every host with room for it. It's
  then tried in the room that the others leave, so a short outage can cost it its room for good.
- Of services that have lost their place, the one whose latest failure on any host is oldest goes
  first. For hosts too, it's the latest failure that counts, and not how many there were. Ages are
  counted in passes, and not by the clock. Failures in one pass tie, and ties go by the usual order.
- A service has a turn in each pass in which it lacks a copy or has one given up, on the host that's
  next for it before the pass's stops and starts. The turns that it has had there since it last failed
  there count as missed, even if their passes couldn't be saved. After ten missed turns, it goes ahead
  of the others that have lost their place, and the one that has missed most goes first.
- A service's failures on every host are forgotten once all its copies are running. When a copy's first
  run clears those on its own host, that report's own failures still count. A copy that comes back from
  a restart, or whose stop was accepted, clears nothing.

### Moves
- A host that doesn't answer counts as running no copies, so it can be behind.
- Services that run on the fewest hosts move first, and ties go in declared order. One with nowhere to
  go holds up no other. One whose moves keep failing keeps its place, and only its waits hold it back.
- Of the hosts that make a service crowded, a move goes to the one with the fewest of its copies, then
  the most free memory, then the first declared. It passes over one that's stopping any copy or being
  told to, or that has a wait.
- Waits go by the latest `move_wait_seconds`, outlast an edit to the service, and never delay a missing
  copy. Another silence starts a host's wait again, and a host that's new to the declaration has none.
- While a move is under way, its copy counts toward the service, but isn't cleared as a duplicate.
- A move survives a restart of the reconciler, and a lower `max_moves`. It ends by the first of these
  that applies, and the other rules take over in that same pass. It succeeds if its copy is reported
  running. It fails if the start is refused, a later report doesn't list the copy as starting, or the
  copy is given up. It's called off if the service's entry is removed or changed in any way, or the new
  host is lost, overfull, in repair or removed. Only a failure starts a wait.
- A move that's refused has had its turn in that pass, so no other begins in its place until the next.
- For a whole spread service with no move, the status says why each host that's behind took no copy. It
  names `max_moves` only for a host that nothing else rules out.
