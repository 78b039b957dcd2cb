// All that's remembered from one pass to the next.
import io
import json { Json }
import time
import ./agents { Answer }
import ./declaration { Declaration, Service }
import ./failed_starts
import ./giving_up
import ./hosts { Host }
import ./moving { Pace }
import ./terms/reports { follows, remembered }
import ./terms/start_limits { follows_limits }
import ./unreadable

// `at` is the time of the last pass, and `services` is what that was aiming for. `mistake` says
// why it couldn't use the declaration's latest edit. The settings are those that it used, and their
// defaults are for a state that was saved without them.
pub data Fleet {
  at: Moment,
  services: List<Service>,
  hosts: List<Host>,
  mistake: Text? = none,
  interval_seconds: time.Seconds = 10s,
  timeout_seconds: time.Seconds = 5s,
  max_moves: Int = 1,
  move_wait_seconds: time.Seconds = 300s,
}

Fleet is Json { is_saved = true }

// The file may also be someone else's, such as a declaration with the same name.
pub data Damaged { reason: Text }

Damaged is Shown {
  fn text(self) -> LogLine {
    "fleet.json is damaged or isn't a saved state, so check --state, or move it aside: {@reason}"
  }
}

pub fn Fleet.empty() -> Fleet { Fleet { at: Moment.epoch(), services: [], hosts: [] } }

pub fn Fleet.is_out_of_date(self, now: Moment) -> Bool {
  now - @at > (@interval_seconds + @timeout_seconds) * 3
}

expect not Fleet.empty().is_out_of_date(Moment.epoch() + 45s)
expect Fleet.empty().is_out_of_date(Moment.epoch() + 45s + 1us)

pub fn Fleet.pace(self) -> Pace {
  Pace { now: @at, max_moves: @max_moves, wait: @move_wait_seconds }
}

// Takes an answer for each declared host. A host that's no longer declared is forgotten.
pub fn Fleet.observed(self, declared: Declaration, answers: [Answer], now: Moment) -> Fleet {
  require answers.size == declared.hosts.size
  claim result.services == declared.services and result.hosts.size == declared.hosts.size
  claim result.at == now
    and result.interval_seconds == declared.interval
    and result.timeout_seconds == declared.timeout
    and result.max_moves == declared.max_moves
    and result.move_wait_seconds == declared.move_wait
  claim every at, entry in declared.hosts {
    result.hosts[at].declared == entry
      and follows(result.hosts[at], remembered(self, entry.name), answers[at], now, declared.grace)
  }

  claim every at, entry in declared.hosts {
    follows_limits(
      result.hosts[at],
      remembered(self, entry.name),
      answers[at],
      now,
      declared.services,
    )
  }

  var updated = List<Host>()
  for at, entry in declared.hosts {
    invariant updated.size == at and every i in 0..at {
      follows_limits(
        updated[i],
        remembered(self, declared.hosts[i].name),
        answers[i],
        now,
        declared.services,
      )
    }

    known = @hosts.first_where(host => host.declared.name == entry.name) else Host(entry)
    updated.push(match answers[at] {
      :report(report, heard_at) => {
        // A copy may have come up while the pass waited for other hosts.
        overdue = giving_up.overdue(known, report.copies, declared.services, min(heard_at, now))
        known.after_report(entry, report.copies, now, overdue)
      }
      :no_report(reason) => known.after_silence(entry, reason, now, declared.grace)
    })
  }

  failed_starts.forget_unless_short(edit updated, declared.services)
  names = Set.of(declared.services.map(service => "{service.name}"))
  for edit host in updated {
    host.call_off_moves(declared.services)
    host.review_waits(names, now, declared.move_wait)
  }

  Fleet {
    at: now,
    services: declared.services,
    hosts: updated,
    mistake: @mistake,
    interval_seconds: declared.interval,
    timeout_seconds: declared.timeout,
    max_moves: declared.max_moves,
    move_wait_seconds: declared.move_wait,
  }
}

// Returns none if there has been no pass yet.
pub fn load(folder: Path) -> Fleet? {
  // What `save` wrote is read back as it was, and only a missing file is taken for no state.
  claim every fleet: Fleet {
    every io.read(_, _) returned text {
      if json.spells(text, fleet) { succeeds and result == fleet }
    }
  }

  claim if succeeds and result is none { io.read failed io.Error { reason: :missing, .. } }

  saved = io.read("{folder}/fleet.json") catch io.Error { reason: :missing, .. } { return none }
  json.decode<Fleet>(saved) catch e { fail Damaged { reason: unreadable.reason(e) } }
}

pub fn save(folder: Path, fleet: Fleet) {
  claim if succeeds {
    any io.save(_, text, is_durable) returned _ { json.spells(text, fleet) and is_durable }
  }

  io.save("{folder}/fleet.json", json.encode(fleet))
}
