// One pass: ask every agent, decide, save, and then send. All hosts are called at the same time, so
// a pass takes at most two timeouts, however many of them hang.
import codec
import printf
import tasks
import ./agents { Agent, Answer }
import ./declaration { Declaration }
import ./fleets { Fleet }
import ./hosts { Host }
import ./plan

pub fn make(edit fleet: Fleet, declared: Declaration, folder: Path) {
  // Orders only go out once they've been saved.
  claim before Agent.send(_, _, _) { fleets.save returned _ }

  answers = tasks.map(declared.hosts, host => Agent(declared, host.name).ask())
  fleet = fleet.observed(declared, answers, Clock.now())

  // The commands are saved first, so that they're still pending after a crash. If that fails they
  // aren't sent, and so mustn't be remembered.
  var planned = copy fleet
  plan.close_gap(edit planned.hosts, planned.services, codec.hex(Random.bytes(4)))
  fleets.save(folder, planned)
  fleet = planned
  if fleet.hosts.all(host => host.orders().is_empty()) { return }

  for host in fleet.hosts { announce(host, fleet.at) }
  tasks.each(edit fleet.hosts, (at, edit host) => deliver(edit host, declared, answers[at]))
  fleets.save(folder, fleet)
}

fn announce(host: Host, now: Moment) {
  orders = host.orders()
  name = host.declared.name
  for id in orders.stop {
    Console.print("{now} stop {printf.replace_control_chars(id)} on {name}")
  }

  for start in orders.start { Console.print("{now} start {start.id} on {name}") }
}

fn deliver(edit host: Host, declared: Declaration, answer: Answer) {
  orders = host.orders()
  if orders.is_empty() { return }

  :report(report) = answer else panic("only a host that has reported gets orders")
  match Agent(declared, host.declared.name).send(report.ticket, orders) {
    :receipt(receipt) => host.note_receipt(receipt.refused)
    :no_receipt(reason) => host.note_no_receipt(reason)
  }
}
