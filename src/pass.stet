// One pass: ask every agent, decide, save, and then send. All hosts are called at the same time, so
// a pass takes at most two timeouts, however many of them hang.
import codec
import printf
import tasks
import ./agents { Agent, Answer }
import ./declaration { Declaration }
import ./failed_starts
import ./fleets { Fleet }
import ./hosts { Host, gives_up_overdue, times_its_starts }
import ./plan
import ./terms/matching { needs_no_orders }

pub fn make(edit fleet: Fleet, declared: Declaration, folder: Path) {
  claim fleet.services == declared.services

  // The orders that go to a host are those that the latest save holds for it.
  claim before Agent.send(agent, _, orders) {
    last fleets.save(into, saved) returned _
      and into == folder
      and any host in saved.hosts { host.declared.name == agent.host and host.orders() == orders }
  }

  // That save is the plan, with its starts timed from this pass.
  claim before Agent.send(_, _, _) {
    last fleets.save(_, saved) returned _
      and last plan.close_gap(planned, _, _, _) returned _
      and saved.hosts.size == planned.size
      and every at, host in planned { times_its_starts(host, saved.hosts[at], saved.at) }
  }

  // The plan is made from this pass's answers, and from what earlier passes left, once its turns
  // are counted and the overdue copies are given up.
  claim before failed_starts.count_turns(known, _) {
    last Fleet.observed returned seen and identical(known, seen.hosts)
  }

  claim before plan.close_gap(known, services, _, _) {
    services == declared.services
      and last failed_starts.count_turns(counted, _) returned _
      and known.size == counted.size
      and every at, host in counted { gives_up_overdue(host, known[at]) }
  }

  claim before plan.close_gap(_, _, pace, _) {
    pace.max_moves == declared.max_moves and pace.wait == declared.move_wait
  }

  claim before Fleet.observed(earlier, wanted, _, now) {
    earlier == old fleet and identical(wanted, declared) and Clock.now returned now
  }

  claim before Fleet.observed(_, _, answers, _) {
    answers.size == declared.hosts.size and every at, host in declared.hosts {
      any Agent.ask(agent) returned answer { agent.host == host.name and answer == answers[at] }
    }
  }

  // Orders carry the ticket of a report that their host gave in this pass.
  claim before Agent.send(agent, ticket, _) {
    last Fleet.observed(_, _, answers, _) returned _ and any at, host in declared.hosts {
      host.name == agent.host
        and at < answers.size
        and answers[at] is :report(report, _)
        and report.ticket == ticket
    }
  }

  // What a pass leaves behind has every copy of its plan, but for a start that an agent refused.
  claim before fleets.save(_, saved) {
    last plan.close_gap(planned, _, _, _) returned _
      and saved.hosts.size == planned.size
      and every at, host in planned {
        every was in host.replicas {
          saved.hosts[at].remembers(was)
            or any Agent.send returned :receipt(receipt) { receipt.refused.has(was.id) }
        }
      }
  }

  // Each host's silence is saved as it was observed, so its grace period goes on in the next pass.
  claim before fleets.save(_, saved) {
    last Fleet.observed returned seen
      and saved.hosts.size == seen.hosts.size
      and every at, host in seen.hosts {
        saved.hosts[at].declared == host.declared and saved.hosts[at].contact == host.contact
      }
  }

  // So are the copies' times. Only those of the plan's starts are new.
  claim before fleets.save(_, saved) {
    last Fleet.observed returned seen
      and last plan.close_gap(planned, _, _, _) returned _
      and saved.hosts.size == seen.hosts.size
      and planned.size == seen.hosts.size
      and every at, host in seen.hosts {
        every id: Text {
          saved.hosts[at].attempts.get(id)?.since
            == if planned[at].is_to_start(id) { seen.at } else { host.attempts.get(id)?.since }
        }
      }
  }

  // What's saved has all that `status` needs to tell when this pass is out of date.
  claim before fleets.save(_, saved) {
    last Fleet.observed(_, _, _, now) returned _
      and saved.at == now
      and saved.interval_seconds == declared.interval
      and saved.timeout_seconds == declared.timeout
  }

  // The next pass starts from what was saved last. If a save failed, it starts from what that held,
  // or else, with nothing sent, from the reports and the turns that were counted.
  claim if succeeds { last fleets.save(_, saved) returned _ and saved == fleet }
  claim if fails {
    any fleets.save(_, unsaved) failed _ { unsaved == fleet }
      or (Agent.send never called
        and last Fleet.observed returned seen
        and last failed_starts.count_turns(counted, _) returned _
        and fleet == Fleet { ..seen, hosts: counted })
  }

  // Nothing is sent if the reports match the declaration, and no copy is overdue.
  claim before Agent.send(_, _, _) {
    last Fleet.observed returned seen
      and (not needs_no_orders(seen.hosts, declared.services)
        or any host in seen.hosts { not host.overdue.is_empty() })
  }

  answers = tasks.map(declared.hosts, host => Agent(declared, host.name).ask())
  fleet = fleet.observed(declared, answers, Clock.now())

  // The commands are saved first, so that they're still pending after a crash. If that fails they
  // aren't sent, and so mustn't be remembered.
  tag = codec.hex(Random.bytes(4))
  with_orders = plan.draw_up(edit fleet.hosts, declared.services, fleet.pace(), tag)
  planned = Fleet { ..fleet, hosts: with_orders }
  fleets.save(folder, planned)
  fleet = planned
  prove every at, host in fleet.hosts { host.declared.name == declared.hosts[at].name }
  if fleet.hosts.all(host => host.orders().is_empty()) { return }

  now = fleet.at
  for host in fleet.hosts { announce(host, now) }
  tasks.each(edit fleet.hosts, (at, edit host) => deliver(edit host, declared, answers[at], now))
  fleets.save(folder, fleet)
}

fn announce(host: Host, now: Moment) {
  orders = host.orders()
  name = host.declared.name
  for id in orders.stop {
    Console.print("{now} stop {printf.replace_control_chars(id)} on {name}")
  }

  for start in orders.start { Console.print("{now} start {start.id} on {name}") }
}

fn deliver(edit host: Host, declared: Declaration, answer: Answer, now: Moment) {
  // Orders are sent once, and if no receipt comes they stay pending.
  claim Agent.send.calls.size == if (old host).orders().is_empty() { 0 } else { 1 }
  claim host.declared == old host.declared and host.contact == old host.contact
  claim identical(host.attempts, (old host).attempts)
  claim Agent.send returned :receipt(_) or host.replicas == old host.replicas
  claim every was in old host.replicas {
    host.remembers(was)
      or was.state is :start_sent
        and any Agent.send returned :receipt(receipt) { receipt.refused.has(was.id) }
  }

  // Each stop that a receipt accepts is remembered.
  claim every Agent.send(_, _, sent) returned reply {
    if reply is :receipt(receipt) {
      every id in sent.stop { receipt.refused.has(id) or host.has_accepted_stop_of(id) }
    }
  }

  orders = host.orders()
  if orders.is_empty() { return }

  :report(report, _) = answer else panic("only a host that has reported gets orders")
  match Agent(declared, host.declared.name).send(report.ticket, orders) {
    :receipt(receipt) => host.note_receipt(receipt.refused, now)
    :no_receipt(reason) => host.note_no_receipt(reason)
  }
}
