import ./samples { host, lost, replica, service, silent }

// The services that each host is told to start.
fn starts(given: [Host], services: [Service]) -> List<Text> {
  var fleet = copy given, ids = Ids { tag: "t" }
  start_missing(edit fleet, services, edit ids)
  fleet.map(each => {
    each.replicas.filter(one => one.state is :start_sent).map(one => copy one.service).join(" ")
  })
}

test "copies are spread apart, even if one host has far more room" {
  expect starts([host(9000), host(500), host(500)], [service("web", 3, 100)])
    == ["web", "web", "web"]
}

test "copies share a host when they have to, with the extra one where there's most room" {
  expect starts([host(500), host(900)], [service("web", 3, 100)]) == ["web", "web web"]
}

test "a host is filled exactly, and no further" {
  expect starts([host(600), host(599)], [service("web", 9, 300)]) == ["web web", "web"]
}

test "a copy that's stopping still holds its memory, but doesn't count" {
  stopping = [replica("web-1", 300, :stopping)]
  expect starts([host(500, stopping)], [service("web", 1, 300)]) == [""]
  expect starts([host(600, stopping)], [service("web", 1, 300)]) == ["web"]
}

test "large copies are placed first, so that small ones don't take their room" {
  expect starts([host(1000), host(1000)], [service("web", 2, 500), service("db", 1, 1000)])
    == ["db", "web web"]
}

test "when room is short, a service with no copy comes first" {
  fleet = [host(1000, [replica("db-1", 500)])]
  expect starts(fleet, [service("db", 2, 500), service("web", 1, 100)]) == ["web"]
}

test "a service doesn't get all its copies while another gets none" {
  expect starts([host(2000)], [service("worker", 4, 500), service("login", 1, 200)])
    == ["worker login worker worker"]
}

test "a service that's down comes before one whose running copy is due to be replaced" {
  moving =
    each(host(500, [replica("web-1", 500)], is_in_repair: true), host(450, [replica("web-1", 450)]))
  expect starts([moving, host(600)], [service("web", 1, 500), service("db", 1, 400)]) == ["", "db"]
}

test "a silent host gets nothing, and its copies are replaced only once it's lost" {
  holder = host(1000, [replica("web-1", 100)])
  expect starts([silent(holder), host(1000)], [service("web", 2, 100)]) == ["", "web"]
  expect starts([lost(holder), host(1000)], [service("web", 2, 100)]) == ["", "web web"]
}

test "copies on a host in repair, or of an earlier size, are replaced" {
  in_repair = host(1000, [replica("web-1", 100)], is_in_repair: true)
  expect starts([in_repair, host(100)], [service("web", 1, 100)]) == ["", "web"]
  expect starts([host(1000, [replica("web-1", 100)])], [service("web", 1, 200)]) == ["web"]
}

expect starts([], [service("web", 1, 100)]).is_empty()
