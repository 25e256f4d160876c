import ./collector { Usage }
import ./service { Service }
import ./settings { Settings }
import ./stepping
import ./trace { Event }

fn service_at(live: Memory, allocated: Memory) -> Service {
  Service { settings: Settings { reserve: 10 }, usage: Usage { live, objects: 1, allocated } }
}

// Plays one event, which brings the heap to the service's usage.
fn FixedPolicy.make_room(edit self, heap: Size, service: Service) {
  var policies: List<FixedPolicy> = [self]
  before = @collectors.map(each => each.measured)
  stepping.with_event(before, heap, Event { usage: service.usage }, windows => {
    play(edit policies, windows, List.filled(windows.size, service.settings.reserve))
  })

  self = copy policies[0]
}

expect limit_for(1.5, live: 101, reserve: 10) == 151
expect limit_for(1.5, live: 10, reserve: 10) == 20

test "a heap collects only when it goes over its limit" {
  var policy = FixedPolicy(2.0, [10, 10])
  policy.make_room(0, service_at(live: 100, allocated: 100))
  policy.make_room(0, service_at(live: 50, allocated: 200))
  expect policy.collectors[0].collections == 1

  policy.make_room(0, service_at(live: 50, allocated: 201))
  expect policy.collectors[0].collections == 2 and policy.allowance(0) == 251
  expect policy.highest_total == 200 + 10
}

test "the best multiple is the one with the least work that stays inside the machine" {
  var policies = candidates.map(multiple => FixedPolicy(multiple, [10]))
  for edit policy in policies {
    for step in 1..100 {
      policy.make_room(0, service_at(live: 100, allocated: step * 100))
    }
  }

  expect best_that_fits(policies, 400)?.multiple == 4.0
  expect best_that_fits(policies, 399)?.multiple == 3.0  // Up to 3.6, they do the same work.
  expect best_that_fits(policies, 109) is none
}
