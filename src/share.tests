fn demands_of(pairs: [(Memory, Weight)]) -> List<Demand> {
  pairs.map(((minimum, weight)) => Demand { minimum, weight })
}

test "four times the rate or the cost earns twice the spare memory" {
  weights = [weight_of(100, 100), weight_of(400, 100), weight_of(100, 400)]
  demands = demands_of([(10, weights[0]), (20, weights[1]), (30, weights[2])])
  expect divide(560, demands) == [110, 220, 230]
}

test "minimums fit up to the last byte" {
  demands = demands_of([(10, 1), (20, 5)])
  expect divide(30, demands) == [10, 20]
  expect divide(29, demands) is none
}

test "an idle heap gets its minimum, unless all are idle" {
  expect divide(100, demands_of([(10, 0), (20, 5)])) == [10, 90]
  expect divide(100, demands_of([(10, 0), (20, 0)])) == [45, 55]
}

test "a pinned heap gets its pin, and the others divide the rest as they would without it" {
  pinned = Demand(Settings { reserve: 0, pin: 300 }, live: 10, weight: 1000)
  expect divide(730, demands_of([(10, 1), (20, 3)]) + [pinned]) == [110, 320, 300]
  expect divide(730, demands_of([(10, 0), (20, 0)]) + [pinned]) == [210, 220, 300]
  expect divide(329, demands_of([(10, 1), (20, 3)]) + [pinned]) is none
}

test "if every heap is pinned, the rest goes unused" {
  demands = [
    Demand(Settings { reserve: 0, pin: 300 }, live: 10, weight: 5),
    Demand(Settings { reserve: 0, pin: 0 }, live: 0, weight: 0),
  ]
  expect divide(1000, demands) == [300, 0]
}

test "the largest numbers don't overflow" {
  weight = weight_of(1 << 62, 1 << 52)
  expect weight == 1 << 57 and weight_of((1 << 62) - 1, 1 << 52) == weight - 1

  heaviest = weight_of(1 << 62, 1 << 53)
  demands = List.filled(1024, Demand { minimum: 1, weight: heaviest })
  expect divide(units.max_bytes, demands) == List.filled(1024, Memory(1 << 38))
}

// This checks the rule against its purpose, with no square root in sight.
test "moving spare memory from one heap to another never saves work" (
  rates: (u8, u8),
  costs: (u8, u8),
  moved: i8,
) {
  (first_rate, second_rate) = (1000 + 1000 * Int(rates.0), 1000 + 1000 * Int(rates.1))
  (first_cost, second_cost) = (1_000_000 << (costs.0 % 8), 1_000_000 << (costs.1 % 8))
  demands =
    demands_of([(0, weight_of(first_rate, first_cost)), (0, weight_of(second_rate, second_cost))])

  rooms = divide(1 << 30, demands) else panic("the minimums are 0")
  works = [0, Int(moved) << 15].map(shift => {
    F64(first_rate * first_cost) / F64(rooms[0] + shift)
      + F64(second_rate * second_cost) / F64(rooms[1] - shift)
  })

  expect works[0] <= works[1]
}
