# Reviews

## 2027-01-07, at ffc60dd
Tried with the built program and scripted agents:
- 817 random fleets, for 57,000 passes, with silences, repairs, edits, refusals, lost receipts and
  slow starts and stops. None overfilled a host, lost a needed copy, kept one past its start limit or
  failed to come to rest.
- Garbled and odd reports and receipts, misspelled and repeated keys, and huge and tiny times.
- 300 kills of `run`, two reconcilers at once, a state file cut short, a state folder removed while
  in use, and a declaration that's swapped through a link or removed.
- 20,000 copies on one host, and 1,200 hosts. The slowest pass took 4 seconds.

Below, each pass is a `once`, and settings that aren't given are the defaults.

### Bugs
**1. A failed start that's seen as `stopping` never counts, so the service stays down for good.**
- Input: hosts a (4000 MB) and b (1000 MB), both empty. Web wants 1 copy of 400 MB. On a, each copy
  fails to come up. The next report lists it as `stopping` while it's cleaned up, and the one after
  that leaves it out. README.md has an agent list a copy until its memory is free.
- Right answer: pass 4 starts web on b, and the status says that starts on a failed. NOTES.md says
  "After three passes in which a service fails to start on a host, other hosts are tried first". That
  is what happens if a drops each copy before its next report.
- What it did: in 30 passes it sent 30 starts to a and none to b. Web never ran, and the last status
  had no note, only `1 web (starting), 1 web (stopping)`. A `start_limit_seconds` of 5, with passes 10
  seconds apart, made no difference.

**2. Both copies of a duplicate are stopped, if the first is still reported running after its stop.**
- Input: hosts a (1000 MB) and b (1200 MB) each run a web of 400 MB, as after a lost host's return.
  Web wants 1 copy, and db 1 of 500 MB. The agents accept a stop at once, and list the copy as
  `running` until it has exited, which is after pass 2. README.md has an agent answer without waiting
  for its orders to finish, and doesn't say when a copy has to be listed as `stopping`.
- Right answer: b's web is kept, since a has accepted the stop of the other. Rule 5 says that clearing
  duplicates never takes a service below its declared number of running copies.
- What it did: pass 1 stopped web on a, and started db on b. Pass 2 stopped web on b. In pass 3 web had
  no running copy, and was started afresh. If such an agent is meant to be ruled out, README.md doesn't
  tell its author so.

### For the owner to decide
Each of these was seen. They follow from the written rules, but could hurt.
1. **With a start limit, a service that never comes up can keep a healthy one down for good.** The only
   host has 1000 MB. Bad wants 1 copy of 300 MB, has a limit and always sticks. Db, added next, wants 1
   of 800 MB. After bad had been given up 25 times, db was still unplaced. Each replacement is started
   in the pass that stops the last, so 800 MB is never free. If the agent drops bad's copies itself, db
   gets the room. Should a service that has lost its place wait for its own stop to finish?
2. **Overfull hosts can stop a service's every copy needlessly.** Hosts a (400 MB), b (300) and c (400)
   run web and x, web, and x, at 400 MB a copy. Web wants 1 and x wants 2. One pass stops both webs, and
   x keeps two copies, though each service could have kept one.
3. **A copy that crashes soon after it runs is started on the same host without end.** That's no failed
   start, so all 10 tries went to the larger host and none to the empty one beside it. `once` exited
   with 0 between crashes.
4. **A copy that comes up between its report and its stop is still given up.** A host that hangs widens
   that gap to `timeout_seconds`.
5. **A host that's silent and in repair "matches"** once its copies run elsewhere, with exit code 0,
   though its own may still be running. A script that waits for 0 would take it to be empty.
6. **A duplicate whose stop is refused stays.** All 20 passes asked the same host, and none asked the
   other, which would have stopped its copy.
7. README.md already warns of these:
   - With the state folder lost, a silent host's copy is started elsewhere at once. The status then
     still says that the host "is in its grace period".
   - With the clock set back a day, `status` exits with 0 though nothing is making passes.
   - With `move_wait_seconds` below the time between passes, one refused move keeps another waiting.
   - With one agent's address spelled in two ways, its host's orders are turned away.
