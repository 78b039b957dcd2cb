# Reviews
The five bugs below have been fixed, and the owner has settled the rest as built.

## 2027-01-07, at ffc60dd
Tried with the built program and scripted agents:
- 817 random fleets, for 57,000 passes, with silences, repairs, edits, refusals, lost receipts and
  slow starts and stops. None overfilled a host, lost a needed copy, kept one past its start limit or
  failed to come to rest.
- Garbled and odd reports and receipts, misspelled and repeated keys, and huge and tiny times.
- 300 kills of `run`, two reconcilers at once, a state file cut short, a state folder removed while
  in use, and a declaration that's swapped through a link or removed.
- 20,000 copies on one host, and 1,200 hosts. The slowest pass took 4 seconds.

Below, each pass is a `once`, and settings that aren't given are the defaults.

### Bugs
**1. A failed start that's seen as `stopping` never counts, so the service stays down for good.**
- Input: hosts a (4000 MB) and b (1000 MB), both empty. Web wants 1 copy of 400 MB. On a, each copy
  fails to come up. The next report lists it as `stopping` while it's cleaned up, and the one after
  that leaves it out. README.md has an agent list a copy until its memory is free.
- Right answer: pass 4 starts web on b, and the status says that starts on a failed. NOTES.md says
  "After three passes in which a service fails to start on a host, other hosts are tried first". That
  is what happens if a drops each copy before its next report.
- What it did: in 30 passes it sent 30 starts to a and none to b. Web never ran, and the last status
  had no note, only `1 web (starting), 1 web (stopping)`. A `start_limit_seconds` of 5, with passes 10
  seconds apart, made no difference.

**2. Both copies of a duplicate are stopped, if the first is still reported running after its stop.**
- Input: hosts a (1000 MB) and b (1200 MB) each run a web of 400 MB, as after a lost host's return.
  Web wants 1 copy, and db 1 of 500 MB. The agents accept a stop at once, and list the copy as
  `running` until it has exited, which is after pass 2. README.md has an agent answer without waiting
  for its orders to finish, and doesn't say when a copy has to be listed as `stopping`.
- Right answer: b's web is kept, since a has accepted the stop of the other. Rule 5 says that clearing
  duplicates never takes a service below its declared number of running copies.
- What it did: pass 1 stopped web on a, and started db on b. Pass 2 stopped web on b. In pass 3 web had
  no running copy, and was started afresh. If such an agent is meant to be ruled out, README.md doesn't
  tell its author so.

### For the owner to decide
Each of these was seen. They follow from the written rules, but could hurt.
1. **With a start limit, a service that never comes up can keep a healthy one down for good.** The only
   host has 1000 MB. Bad wants 1 copy of 300 MB, has a limit and always sticks. Db, added next, wants 1
   of 800 MB. After bad had been given up 25 times, db was still unplaced. Each replacement is started
   in the pass that stops the last, so 800 MB is never free. If the agent drops bad's copies itself, db
   gets the room. Should a service that has lost its place wait for its own stop to finish?
2. **Overfull hosts can stop a service's every copy needlessly.** Hosts a (400 MB), b (300) and c (400)
   run web and x, web, and x, at 400 MB a copy. Web wants 1 and x wants 2. One pass stops both webs, and
   x keeps two copies, though each service could have kept one.
3. **A copy that crashes soon after it runs is started on the same host without end.** That's no failed
   start, so all 10 tries went to the larger host and none to the empty one beside it. `once` exited
   with 0 between crashes.
4. **A copy that comes up between its report and its stop is still given up.** A host that hangs widens
   that gap to `timeout_seconds`.
5. **A host that's silent and in repair "matches"** once its copies run elsewhere, with exit code 0,
   though its own may still be running. A script that waits for 0 would take it to be empty.
6. **A duplicate whose stop is refused stays.** All 20 passes asked the same host, and none asked the
   other, which would have stopped its copy.
7. README.md already warns of these:
   - With the state folder lost, a silent host's copy is started elsewhere at once. The status then
     still says that the host "is in its grace period".
   - With the clock set back a day, `status` exits with 0 though nothing is making passes.
   - With `move_wait_seconds` below the time between passes, one refused move keeps another waiting.
   - With one agent's address spelled in two ways, its host's orders are turned away.

## 2027-01-07, at faedbf4
A second review of the same code, so the bugs above still stand. Tried with the built program and
scripted agents:
- Long histories of failed starts, and copies that go back to `starting` in a move, repair or resize.
- Agents that answer in chunks, with no length or a byte at a time, keep connections open, sit below a
  path, or send extra fields, nulls or control characters. Odd addresses, and nulls in the declaration.
- SIGTERM, SIGINT and SIGHUP in each half of a pass, a full or stalled log, odd `--state` paths, a
  state folder whose parent is removed or relinked, and states that three older builds wrote.
- 14,000 passes of one `run`, whose memory and open files didn't grow. 2,000 services on 20 hosts,
  moved, resized and overfull. The slowest pass took 1.2 seconds.

Below, each pass is a `once`, and settings that aren't given are the defaults.

### Bugs
**1. After a long run of failed starts, a mended host isn't tried again for just as long.**
- Input: web wants 1 copy of 400 MB. The only host, a (1000 MB), refuses it for 360 passes, which is an
  hour at the default interval. Host b (1000 MB) is added, and refuses it too. Three passes later, a is
  mended and would start it.
- Right answer: a is tried within a few passes, and web runs. NOTES.md says "After three passes in
  which a service fails to start on a host, other hosts are tried first", and b has had its three.
- What it did: the next 357 passes all sent the start to b, and none to a. Web stayed down for that
  second hour, while the status said `a failed to start it: no image`, as if a had just been asked.
- It's the same between services. With a as the only host, web (600 MB) is refused for 360 passes and
  then mended, as bad (600 MB, always refused) is declared. Bad got the room for the next 360 passes.

**2. A service whose starts have long since succeeded is left with no copy, while another gets two.**
- Input: the only host has 1000 MB. Login wants 4 copies of 300 MB, so one never fits. Its starts are
  refused for 3 passes. Then they succeed, and three copies run for 50 passes. Worker, which wants 2 of
  500 MB, is declared and finds no room. The host then reboots, and reports no copies.
- Right answer: one login and one worker, which is what it starts if those 3 refusals are left out.
  Rule 7 makes an exception only for a service that "keeps failing to start", and login doesn't.
  NOTES.md does say that failures are forgotten once all of a service's copies are running, but for one
  that doesn't all fit, that's never.
- What it did: it started two workers and no login. 50 passes later login still had none, and the only
  reason in the status was `a has 0 MB free`.

**3. A copy that's starting is stopped for a resize or a repair, though nothing can replace it.**
- Input: the only host, a (1000 MB), runs web's 1 copy of 600 MB. Web's size is changed to 1200 MB,
  which fits nowhere, and the status says that the copy is kept. The copy then restarts, so one report
  lists it as `starting`. Web has no start limit.
- Right answer: it's kept. README.md says "A copy on a host in repair is stopped only once its
  replacement is running, and so is one whose service's `memory_mb` has changed", and NOTES.md that a
  resized copy keeps running "for as long as there's no room for its replacement".
- What it did: it stopped the copy and started none, so web is down until the file is edited. It did
  the same to a starting copy of 400 MB on a host in repair, when the only other host had 300 MB. A test
  expects a starting copy on a host in repair to be stopped at once, so if the owner wants that even
  with no room elsewhere, it's README.md and NOTES.md that are wrong.

### For the owner to decide
Each of these was seen.
1. **A move that sticks can cost a service a good copy.** Web is spread, with no start limit, and its 2
   copies run on a. Its move to b sticks. One copy on a restarts, and is reported `starting` once. That
   one was stopped as the duplicate, and web stayed at 1 running copy, beside an empty host c. Rule 9
   holds only in that the copy wasn't running just then.
2. **The status hides dropped starts while any copy is unplaced.** Web wants 3 copies of 400 MB, and the
   only host (1000 MB) drops every start. After 11 passes it showed 2 starting and `a has 200 MB free`,
   and nothing about a failure.
3. **Failed starts are forgotten in each pass while an overfull host refuses a stop.** Web's 1 copy runs
   on that host, and b drops each replacement. All 21 passes tried b, none tried the empty and smaller
   c, and the status had no note of a failed start.
4. **An agent that rounds a copy's memory has it replaced in every pass.** With 500 MB ordered and 512
   reported, 21 passes sent 21 starts. README.md doesn't say that a report has to repeat the order's size.
5. **The declaration can't be inside the state folder.** `once f.json --state .` exits with 2, saying
   that the file "can't be a config, since the program may edit it". README.md doesn't warn of that.
6. **A log that nobody reads stops `run`.** Once its output pipe was full, it sent no orders and made
   no more passes.
