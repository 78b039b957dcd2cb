// The terms in which the claims say what placing the missing copies may change.
import ../declaration { Service }
import ../hosts { Host }
import ./first_copies { had_its_chance, has_no_room }
import ./moves { has_same_moves }
import ./needed_copies { counts_stay }
import ./planning {
  is_placed_if_possible, is_unchanged, only_starts, placed, serving, starts_to_send,
}

// Copies of these services were added to be started. No move began, and no copy that was there
// counts any differently.
pub spec fn only_places(before: [Host], after: [Host], services: [Service]) -> Bool {
  only_starts(before, after, services)
    and has_same_moves(before, after)
    and counts_stay(before, after)
    and every name: Text { serving(after, name) == serving(before, name) }
}

// The same for one service, with no other gaining or losing a copy.
pub spec fn places_just(before: [Host], after: [Host], service: Service) -> Bool {
  only_places(before, after, [service]) and every other: Service {
    other.name == service.name or is_unchanged(before, after, other)
  }
}

// Each start places a copy, and none takes the service above its declared number.
pub spec fn starts_only_missing(before: [Host], after: [Host], service: Service) -> Bool {
  placed(after, service) <= max(placed(before, service), service.copies)
    and starts_to_send(after, service.name) - starts_to_send(before, service.name)
      == placed(after, service) - placed(before, service)
}

pub spec fn gains_one_copy(before: [Host], after: [Host], service: Service) -> Bool {
  placed(after, service) == placed(before, service) + 1
    and starts_to_send(after, service.name) == starts_to_send(before, service.name) + 1
}

// A start only uses room up, so any service that could get no further still can't.
pub spec fn reopens_nothing(before: [Host], after: [Host]) -> Bool {
  every service: Service {
    (not has_no_room(before, service) or has_no_room(after, service))
      and (not had_its_chance(before, service) or had_its_chance(after, service))
      and (not is_placed_if_possible(before, service) or is_placed_if_possible(after, service))
  }
}
