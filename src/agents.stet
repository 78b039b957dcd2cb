// The two calls that a host's agent answers. README.md says what an agent has to promise.
import json { Json }
import web
import ./declaration { Declaration }
import ./hosts { Orders, Start }
import ./replicas { Listed }
import ./terms/reports { is_sound }
import ./unreadable

pub type Agent { pub readonly host: Text, api: web.Client }

// The agent carries out orders only if they have the ticket of its latest report.
pub data Report is Json { host: Text, ticket: Text, copies: List<Listed> }

// `at` is when the report came in.
pub type Answer = report(Report, at: Moment) | no_report(reason: Text)

// `refused` has a reason for each id that the agent won't start or stop.
pub data Receipt is Json { refused: Map<Text, Text> = Map() }

// Without a receipt, the orders may or may not have been carried out.
pub type Reply = receipt(Receipt) | no_receipt(reason: Text)

data OrdersBody is Json { ticket: Text, stop: List<Text>, start: List<Start> }

data Trouble { reason: Text }

pub fn Agent.new(declared: Declaration, host: Str) -> Agent {
  site = declared.agents.get(host) else panic("every declared host has an agent")
  Agent { host, api: web.Client { site, timeout: declared.timeout } }
}

pub fn Agent.ask(self) -> Answer {
  claim if result is :report(report, at) { is_sound(report, @host) and Clock.now returned at }

  report = @post<Report>("/report", "\{}", :repeatable) catch e { return :no_report(e.reason) }
  if flaw(report, @host) is some(reason) {
    :no_report(reason)
  } else {
    :report(report, Clock.now())
  }
}

// Either flaw would count a copy twice, and get a needed one stopped.
fn flaw(report: Report, host: Str) -> Text? {
  claim (result is none) == is_sound(report, host)

  if report.host != host { return "the agent there says that it's {report.host}" }

  var ids = Set<Text>()
  for replica in report.copies {
    if not ids.add(replica.id) { return "its report lists {replica.id} twice" }
  }

  none
}

// It's tried only once. The next pass's report says what came of it.
pub fn Agent.send(self, ticket: Str, orders: Orders) -> Reply {
  claim web.Client.send.calls.size == 1
  claim before web.Client.send(_, _, request) {
    request.effect is :once
      and request.body is :json(text)
      and json.spells(text, OrdersBody { ticket, stop: orders.stop, start: orders.start })
  }

  body = json.encode(OrdersBody { ticket, stop: orders.stop, start: orders.start })
  receipt = @post<Receipt>("/orders", body, :once) catch e { return :no_receipt(e.reason) }
  :receipt(receipt)
}

fn Agent.post<T: Json + Owned>(self, path: Url, body: Str, effect: web.Effect) -> T {
  outcome = @api.send(path, web.Request { method: "POST", body: :json(body), effect })
  :response(response) = outcome else fail Trouble { reason: outcome.describe() }
  if response.status != 200 {
    fail Trouble { reason: "it answered with status {response.status}" }
  }

  json.decode<T>(response.body) catch e {
    fail Trouble { reason: "its answer can't be read: {unreadable.reason(e)}" }
  }
}
