# Notes

## Rules that must always hold
1. A copy is never started on a host unless it fits in that host's declared memory, beside
   everything that's confirmed or pending there.
2. A start that got no answer is never repeated until its host has been asked what became of it,
   even across a crash of the reconciler. If that host stays silent, rule 4 applies to the copy.
3. When what's running matches the declaration, a pass sends no commands. It doesn't match while a
   move is under way, a spread service is crowded or a copy is past its start limit.
4. A silent host's copies are replaced once the grace period is over, and not before, unless
   they'd be replaced anyway, for a repair or a new size.
5. Clearing duplicates or emptying a host never takes a service below its declared number of
   running copies. Only a host that's over its declared memory can lose a needed copy.
6. A missing copy is started if any host can take it, and otherwise the status says why each
   host can't.
7. No pass gives one service a second copy in room that another, left with none, could have had,
   unless that other keeps failing to start.
8. `status` never exits with 0 on a pass that's out of date.
9. A move never takes a service below its declared number of running copies.
10. No move begins while `max_moves` are under way, or a second for one service.
11. If nothing fails or changes, moves come to an end, with no whole service left crowded.
12. No copy is given up before its limit, or without one.
13. A copy that's reported running is never given up, however late it came up. Rule 14 applies if it
    had been given up already.
14. A copy whose stop was accepted never counts toward its service again, even after a restart of the
    reconciler.
15. If nothing else changes, every host with room for a failing service keeps getting turns.

## Other rules
- Agents answer the two HTTP calls in README.md, with no sign-in. Rules 1, 2 and 5 rely on an agent
  that keeps to them, and above all on its refusing orders that arrive after a later report.
- If a host's memory is lowered below what it runs, copies are stopped until the rest fit, even if
  they have nowhere else to go.
- A repair waits for room. A copy that fits nowhere else keeps running, and the status says why.
- Once its stop is accepted, a copy counts as stopping for every rule, for as long as it's listed. Each
  pass that finds it `running` or `starting` asks again, and no answer to that takes the first back.
- A stop is accepted once its receipt is saved, at the end of the pass. Until one is, reports are
  believed. A copy that's `stopping` in a state from before this was recorded counts as accepted.
- A copy that's due to be replaced, and is starting again after it was reported running, waits for its
  replacement, with the same note as a running one. A service keeps as many of these as it lacks
  running copies. Start limits and overfull hosts treat it as starting, and it doesn't keep its service
  from being placed as one with no copy. One that was never reported running goes at once, as does one
  that was already starting in a state from before this was recorded.
- A stop that's refused is asked for again in each pass, so an overfull host can stay overfull.
- A new copy goes to the host with the fewest copies of its service, and then the most free memory.
  Copies share a host if they have to. They're never moved to make room, and only those of a service
  with `"spread": true` are moved apart again.
- Services with no copy at all are placed first, and then larger ones before smaller. A running copy
  counts even if it's due to be replaced.
- If that order would leave a service with no copy, though a host had room for one before the pass's
  starts, each service with none first gets one where it fits, and then the rest are placed. In both
  rounds larger services go first, and ties go in declared order. A service that has lost its place
  by failing has no part in this, and still goes last.
- A start fails if it's refused or given up. It also fails if an ordered or starting copy that wasn't
  told to stop is next reported `stopping`, or isn't listed. That counts once, in the pass that sees
  it, with the reason `it never came up`.
- After three passes in which a service fails to start on a host, other hosts are tried first. Once
  that's so of every host with room for it, other services are placed first, and it's tried in the
  room that's left, so a short outage can cost it its room for good.
- Of hosts where it has failed in three passes, the one whose latest failure of that service is oldest
  goes first, whatever its count. Of services that have lost their place, the one whose latest failure
  on any host is oldest goes first. Ages are counted in passes, and not by the clock. Failures in one
  pass tie, as do all those in a state from before this was recorded, and ties go by the usual order.
- A service misses a turn in each pass in which it lacks a copy and isn't tried on the host that's next
  for it, though that had room before the pass's starts. After ten on one host, it goes ahead of the
  others that have lost their place, and the one that has missed most goes first.
- A service's failures are forgotten once all its copies are running. Those on one host are also
  forgotten when a copy of it is first reported running there, though that report's own still count.
  A copy that comes back from a restart, or whose stop was accepted, clears nothing.
- Of duplicates, one that's still starting goes before any that's running. Then the order is: on an
  overfull host, due to be replaced, on the host with most copies of it, on the fullest host. For a
  running duplicate, only a host's running copies are counted.
- Duplicates are cleared before any host is relieved, and without looking ahead to that.
- A starting copy on a host that's within its memory is kept if an overfull host loses the copy that
  made it a duplicate.
- Overfull hosts are relieved in declared order. Each spares a service's last running copy if it can,
  and next a running copy whose service's other running copies are all on other hosts that are still
  overfull. Of copies that rank alike, it loses the smallest that frees enough, or else the largest.
- If an overfull host then has room for a needed copy that it was to lose, it keeps that one. Each
  service with none running gets one back first. The rest go first to the one that had the fewest.
- A host isn't overfull if the copies that it's already stopping free enough.
- A copy holds its memory until a report no longer lists it, so its room is reused in a later pass.
  That room isn't held for anyone, even a service with no copy.
- A resized copy keeps running at its old size for as long as there's no room for its replacement.
  A resize may leave on one host the copies that were spread over several.
- The grace period runs by the wall clock from the first unanswered call, and survives a restart. If
  the clock is set back to before that call, it starts again.
- A report that can't be read, lists an id twice or names another host counts as silence.
- A host that has never answered is taken to be empty, so its silence holds nothing up. With a new or
  lost state folder, what it runs is started elsewhere with no grace period.
- A silent host doesn't keep the status from matching, once all the copies are running elsewhere.
  That goes for one in repair too, though it may still be running copies.
- A pass's age runs by the wall clock from when its reports were in. A state that was saved with no
  interval or timeout is judged by the defaults. A pass that's dated in the future isn't out of date.
- If `run` finds before a pass that its state folder was removed or replaced, it takes over the new
  one, with any state that's there. If that's in use or damaged, it exits, as it would at its start.
  A pass that's under way doesn't notice.
- Names are made of ASCII letters, digits, `-`, `_` and `.`. A `memory_mb` is 1 to 4,000,000,000.

### Start limits
- A copy that stays `starting` is given up once its service's `start_limit_seconds` have passed. With
  no limit, it's waited for without end.
- Its time runs by the wall clock from the pass that ordered it. If it's just found starting, as with
  an older state or after it was reported running or stopping, that's from the first pass that saw it
  so. The time survives a restart, and starts again if the clock is set back to before it.
- A copy is judged as of when its own host's report came in, so the time that a pass then spends
  waiting for other hosts isn't held against it.
- A copy on a silent host isn't given up, as rules 2 and 4 apply to it. Its time runs on, and it's
  judged by the host's next report.
- Giving up comes before a pass's other stops. The copy is told to stop and no longer counts toward
  its service, so that pass places its replacement by the usual rules, perhaps on the same host.
- It counts as one failed start on its host, however often the stop has to be asked for. The status
  of each pass that finds it still past its limit has the note
  `web: a start on a failed: it took too long to start`.
- Failed starts are counted by the pass, so three copies that are given up together count as one would.
- Each pass judges afresh, by the latest limit. So a copy that was given up, but whose stop wasn't
  accepted, counts toward its service again if it comes up, or if it's no longer past a limit.
- A copy whose stop was accepted before it was given up never is, and is no failed start.

### Moves
- For a spread service, a host is *behind* if it has at least two fewer running copies than another.
  One that doesn't answer counts as having none. The service is *crowded* if a host that's behind
  answers, isn't in repair and has room for a copy. It's *whole* if its declared copies are all
  running and can stay, and it has no others, even stopping ones, except on lost hosts.
- Moves come after a pass's other starts, in the room that's left. Only a whole, crowded service
  begins one. Those that run on the fewest hosts go first, and ties go in declared order. One with
  nowhere to go holds up no other.
- A move starts one extra copy on a host that makes the service crowded: the one with the fewest of
  its copies, then the most free memory, then the first declared.
- It passes over a host that's stopping any copy or being told to, one that has been silent and hasn't
  since answered without a break for `move_wait_seconds`, and one that failed a move of this service
  less than that long ago.
- Waits run by the wall clock from the pass that saw the return or the failure, and start again if
  the clock is set back to before it. They go by the latest `move_wait_seconds`, outlast an edit to
  the service, and never delay a missing copy. A missing receipt isn't a silence, and a host that's
  new to the declaration has no wait.
- While a move is under way, its copy counts toward the service, but isn't cleared as a duplicate.
- A move ends by the first of these that applies, and the other rules take over in that same pass:
  its copy is reported running; it fails, as the start is refused, a later report doesn't list the
  copy as starting or the copy is given up; or it's called off, as the service's entry is changed or
  removed, or the new host is lost, overfull, in repair or removed. Only a failure starts a wait.
- A move times out only by its service's start limit. One that keeps failing loses no turn, and only
  its wait holds it back.
- An edit to `start_limit_seconds` alone calls off a move, like any other edit to the service's entry,
  unless the move's copy is past the new limit, in which case the move fails.
- Lowering `max_moves` calls off no move.
- Moves and waits survive a restart. A state that was saved before there were moves has none.
- The status notes each move. For a whole spread service with no move, it says why each host that's
  behind took no copy. It names `max_moves` only for a host that nothing else rules out.
- A move that's refused has had its turn in that pass, so no other begins in its place until the
  next.
