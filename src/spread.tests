import ./replicas { Replica, State }
import ./samples { host, lost, replica, service, silent, spread_service }

fn web(number: Int, state: State = :running) -> Replica { replica("web-{number}", 100, state) }

const two_webs = spread_service("web", 2, 100)

fn with_both() -> Host { host(900, [web(1), web(2)]) }

test "a host is behind if it runs at least two fewer copies than another" {
  fleet = [with_both(), host(900, [web(3)]), host(900, [web(4, :starting)]), silent(with_both())]
  expect hosts_behind(fleet, two_webs) == [2, 3]
  expect hosts_behind(fleet[1..], two_webs).is_empty()
  expect hosts_behind(fleet, service("web", 2, 100)).is_empty()
  expect hosts_behind([], two_webs).is_empty()
}

test "a service is crowded only if a host that's behind could take a copy" {
  expect is_crowded([with_both(), host(100)], two_webs)

  unable = each(
    host(99),
    host(100, [replica("old-1", 1, :stopping)]),
    host(900, is_in_repair: true),
    silent(host(900)),
    lost(host(900)),
  )
  expect not is_crowded([with_both(), unable], two_webs)
}

test "a whole service has its declared copies running, and no others but on lost hosts" {
  expect is_whole([with_both(), lost(host(900, [web(3)])), silent(host(900))], two_webs)

  other = each(
    host(900),
    host(900, [web(2, :starting)]),
    host(900, [replica("web-2", 200)]),
    host(900, [web(2)], is_in_repair: true),
    silent(host(900, [web(2)])),
    host(900, [web(2), web(3)]),
    host(900, [web(2), web(3, :stopping)]),
  )
  expect not is_whole([host(900, [web(1)]), other], two_webs)
  expect not is_whole([with_both(), silent(host(900, [web(3)]))], two_webs)
}
