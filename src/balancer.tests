import ./collector { Usage }
import ./settings { first_pinned }

// Two services with a reserve of 10 bytes each, on a machine of 1,000.
type Pair { balancer: Balancer, services: List<Service> }

fn Pair.new(first_pin: Memory? = none) -> Pair {
  services = first_pinned([10, 10], first_pin).map(settings => Service { settings })
  var pair = Pair { balancer: Balancer(1000, 2), services }
  expect pair.rebalance() is none
  pair
}

fn Pair.set(edit self, heap: Size, live: Memory, allocated: Memory) {
  @services[heap].usage = Usage { live, objects: min(live, 1), allocated }
}

fn Pair.rebalance(edit self) -> i128? { @balancer.rebalance(@services) }
fn Pair.collections(self) -> List<Int> { @balancer.collectors.map(each => each.collections) }

test "memory starts out evenly divided" {
  pair = Pair()
  expect pair.balancer.ledger.limits == [500, 500] and pair.collections() == [0, 0]
}

test "a heap that's within its new limit shrinks without a collection" {
  var pair = Pair()
  pair.set(0, live: 80, allocated: 900)
  pair.set(1, live: 0, allocated: 100)
  expect pair.rebalance() is none

  // Nine times the rate earns three times as much of the 900 spare bytes.
  expect pair.balancer.ledger.limits == [80 + 10 + 675, 10 + 225]
  expect pair.collections() == [1, 0]
}

test "a heap is collected before it gives up memory that it occupies" {
  var pair = Pair()
  pair.set(0, live: 700, allocated: 700)
  pair.set(1, live: 50, allocated: 400)
  expect pair.rebalance() is none
  expect pair.collections() == [1, 1] and pair.balancer.collectors[1].measured.live == 50
}

test "an old measurement doesn't cause a shortfall" {
  var pair = Pair()
  pair.set(0, live: 900, allocated: 900)
  expect pair.rebalance() is none

  pair.set(0, live: 0, allocated: 900)
  pair.set(1, live: 980, allocated: 980)
  expect pair.rebalance() is none
  expect pair.balancer.ledger.limits == [10, 990]
}

test "a shortfall is exact, and changes no limit" {
  var pair = Pair()
  pair.set(0, live: 600, allocated: 600)
  pair.set(1, live: 381, allocated: 400)
  expect pair.rebalance() == 1
  expect pair.balancer.ledger.limits == [500, 500]
}

test "a heap that has emptied and gone quiet gives its memory back" {
  var pair = Pair()
  pair.set(0, live: 900, allocated: 900)
  expect pair.rebalance() is none
  pair.set(0, live: 0, allocated: 900)

  // Every collection here costs about the same, so the recheck comes after 32 for each heap.
  for round in 1..=70 {
    pair.set(1, live: 0, allocated: round * 1000)
    expect pair.rebalance() is none
    expect (pair.balancer.ledger.limits[0] >= 910) == (round <= 65)
  }

  expect pair.collections() == [2, 70]
}

test "a heap that outgrows its limit just as it's due for a recheck is collected once" {
  var pair = Pair()
  pair.set(0, live: 1, allocated: 1)
  pair.services[1].usage = Usage { live: 600, objects: 10_000_000, allocated: 600 }
  expect pair.rebalance() is none and pair.collections() == [0, 1]

  pair.set(0, live: 300, allocated: 300)
  expect pair.rebalance() is none
  expect pair.collections() == [1, 1]
}

test "a pinned heap is collected when it fills, and keeps its pin however busy it is" {
  var pair = Pair(first_pin: 300)
  expect pair.balancer.ledger.limits == [300, 700]

  pair.set(0, live: 290, allocated: 90_000)
  expect pair.rebalance() is none
  expect pair.balancer.ledger.limits == [300, 700] and pair.collections() == [1, 0]
}

test "a heap that outgrows its pin is a shortfall, though the machine has room" {
  var pair = Pair(first_pin: 300)
  pair.set(0, live: 291, allocated: 291)
  expect pair.rebalance() == 1
}

test "the room that a pinned heap doesn't use is no help to another" {
  var pair = Pair(first_pin: 300)
  pair.set(1, live: 690, allocated: 690)
  expect pair.rebalance() is none

  pair.set(1, live: 691, allocated: 691)
  expect pair.rebalance() == 1
}
