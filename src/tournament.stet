// A knockout tournament among the heaps' next events, to find which comes first.

pub const ended = Int.max_value()

pub data Contender { time: Int, heap: Size }

// The winner is at 1, the two who played for place i are at 2i and 2i + 1, and the second half of
// the list is the heaps themselves.
pub type Tournament { places: List<Contender> }
  claim @places.size % 2 == 0 and is_power_of_two(@places.size / 2) and @places.size >= 2
  claim are_heaps_in_place(@places)
  claim every place in 1..@places.size / 2 { is_decided(@places, place) }

spec fn is_power_of_two(number: Int) -> Bool {
  number == 1 or (number > 1 and number % 2 == 0 and is_power_of_two(number / 2))
}

spec fn are_heaps_in_place(places: [Contender]) -> Bool {
  every place in places.size / 2..places.size { places[place].heap == place - places.size / 2 }
}

spec fn is_decided(places: [Contender], place: Int) -> Bool {
  1 <= place
    and 2 * place + 1 < places.size
    and places[place] == winner_of(places[2 * place], places[2 * place + 1])
}

spec fn winner_of(left: Contender, right: Contender) -> Contender {
  if right.time < left.time { right } else { left }
}

// It has room for this many heaps. The spare ones have ended.
pub spec fn Tournament.width(self) -> Int { @places.size / 2 }

pub spec fn Tournament.time_of(self, heap: Int) -> Int {
  if 0 <= heap < @width() { @places[@width() + heap].time } else { ended }
}

pub fn Tournament.new(times: [Int]) -> Tournament {
  claim result.width() >= times.size
  claim every heap in 0..result.width() { result.time_of(heap) == (times.get(heap) else ended) }

  var width = 1
  while width < times.size { width *= 2 }

  var places = List.filled(2 * width, Contender { time: ended, heap: 0 })
  for heap in 0..width {
    places[width + heap] = Contender { time: times.get(heap) else ended, heap }
  }

  for place in reverse 1..width {
    invariant every done in place..width { is_decided(places, done) }

    (left, right) = (places[2 * place], places[2 * place + 1])
    places[place] = if right.time < left.time { right } else { left }
  }

  Tournament { places }
}

// The earliest time, and the first heap that has it.
pub inline fn Tournament.winner(self) -> Contender {
  claim result.heap < @width() and result.time == @time_of(result.heap)
  claim every heap in 0..@width() { is_no_later(result, @time_of(heap), heap) }

  proof comes_from_below(@places, 1)
  prove every heap in 0..@width() { is_no_later(@places[1], @time_of(heap), heap) } by {
    winner_beats(@places, @width() + heap)
  }

  @places[1]
}

pub spec fn is_no_later(contender: Contender, time: Int, heap: Int) -> Bool {
  contender.time < time or (contender.time == time and contender.heap <= heap)
}

// Changes one heap's time.
pub inline fn Tournament.enter(edit self, contender: Contender) {
  proved require contender.heap < @width()
  claim @width() == (old self).width()
  claim every heap in 0..@width() {
    @time_of(heap) == if heap == contender.heap { contender.time } else { (old self).time_of(heap) }
  }

  spec (width, before) = (@places.size / 2, @places)
  var place = @places.size / 2 + contender.heap, winner = contender
  @places[place] = winner
  while place > 1 {
    invariant 1 <= place < @places.size and @places.size == before.size and @places[place] == winner
    invariant every at in 1..width { at == place / 2 or is_decided(@places, at) }

    winner = play(winner, rival: @places[sibling_of(place)], place)
    place /= 2
    @places[place] = winner
  }
}

inline fn sibling_of(place: Size) -> Size {
  claim result == if place % 2 == 0 { place + 1 } else { place - 1 }

  place ^ 1
}

// Who wins is unpredictable, so it's chosen without a branch.
inline fn play(holder: Contender, rival: Contender, place: Size) -> Contender {
  claim result == if place % 2 == 0 { winner_of(holder, rival) } else { winner_of(rival, holder) }

  rival_mask = -Int(rival.time - (place & 1) < holder.time)
  Contender {
    time: min(holder.time, rival.time),
    heap: holder.heap ^ ((holder.heap ^ rival.heap) & rival_mask),
  }
}

// The heaps under a place are in the places from this one on.
spec fn first_under(place: Int, width: Int) -> Int {
  require place >= 1
  decreases width - place

  if place >= width { place } else { first_under(2 * place, width) }
}

spec fn last_under(place: Int, width: Int) -> Int {
  require place >= 1
  decreases width - place

  if place >= width { place } else { last_under(2 * place + 1, width) }
}

// Two neighbors in one round have neighboring heaps under them.
proof fn neighbors_meet(place: Int, width: Int) {
  require place >= 1, is_power_of_two(width), not is_power_of_two(place + 1)
  decreases width - place
  claim last_under(place, width) + 1 == first_under(place + 1, width)

  if place < width { neighbors_meet(2 * place + 1, width) }
}

spec fn is_played_out(places: [Contender]) -> Bool {
  places.size % 2 == 0
    and is_power_of_two(places.size / 2)
    and are_heaps_in_place(places)
    and every place in 1..places.size / 2 { is_decided(places, place) }
}

proof fn comes_from_below(places: [Contender], place: Int) {
  require is_played_out(places), 1 <= place < places.size
  decreases places.size - place

  spec width = places.size / 2
  spec leaf = width + places[place].heap
  claim leaf < places.size and places[leaf] == places[place]
  claim first_under(place, width) <= leaf <= last_under(place, width)

  if place < width {
    comes_from_below(places, 2 * place)
    comes_from_below(places, 2 * place + 1)
    neighbors_meet(2 * place, width)
  }
}

proof fn winner_beats(places: [Contender], place: Int) {
  require is_played_out(places), 1 <= place < places.size
  decreases place
  claim is_no_later(places[1], places[place].time, places[place].heap)

  if place > 1 {
    parent = place / 2
    winner_beats(places, parent)
    comes_from_below(places, 2 * parent)
    comes_from_below(places, 2 * parent + 1)
    neighbors_meet(2 * parent, places.size / 2)
  }
}

test "the earliest wins, and the first heap wins a tie" (times: List<u8>, changes: List<(u8, u8)>) {
  var plain: List<Int> = times.map(time => Int(time % 4)) + [3]
  var tournament = Tournament(plain)
  for (heap, time) in changes {
    contender = Contender { time: time % 4, heap: Int(heap) % plain.size }
    tournament.enter(contender)
    plain[contender.heap] = contender.time
    expect tournament.winner().heap == plain.find_min_by(each => each)
  }
}
