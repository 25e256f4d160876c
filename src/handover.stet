// Moves from one set of limits to another, a heap at a time.
import ./ledger { Ledger }
import ./units { Memory }

// Every heap that shrinks goes first, so memory is free before it's given to another. Each heap
// goes straight from its old limit to its new one.
pub fn hand_over(edit ledger: Ledger, targets: [Memory]) {
  proved require targets.size == ledger.limits.size and targets.sum() <= ledger.machine
  claim ledger.limits == targets and ledger.machine == old ledger.machine
  claim before Ledger.set_limit(_, heap, limit) { limit == targets[heap] }

  ledger.begin_handover()
  for heap, target in targets {
    if target < ledger.limits[heap] { ledger.set_limit(heap, target) }
  }

  for heap, target in targets {
    if target > ledger.limits[heap] { ledger.set_limit(heap, target) }
  }
}

test "a full machine changes hands" {
  var ledger = Ledger.new(100, 3)
  hand_over(edit ledger, [10, 30, 60])
  hand_over(edit ledger, [60, 30, 10])
  expect ledger.limits == [60, 30, 10]
  expect ledger.moves.map(move => (move.heap, move.total)) == [(2, 50), (0, 100)]
}
