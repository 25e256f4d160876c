// The limits that are in force.
//
// Real services can't all change their limits in the same instant, so nothing here changes more
// than one. That makes the claim on Ledger cover every step of a handover, and not only its end.
import ./units { Memory }

// One heap's new limit, and what all the limits then add up to.
pub data Move { heap: Size, limit: Memory, total: Int }

pub type Ledger {
  pub readonly machine: Memory,
  pub readonly limits: List<Memory>,
  pub readonly moves: List<Move> = [],  // of the latest handover, in order
  total: Int = 0,
}
  claim @limits.sum() <= @machine and @total == @limits.sum()
  claim every move in @moves { move.total <= @machine }

pub fn Ledger.new(machine: Memory, heap_count: Size) -> Ledger {
  claim result.machine == machine and result.limits == List.filled(heap_count, Memory(0))

  Ledger { machine, limits: List.filled(heap_count, Memory(0)) }
}

pub fn Ledger.begin_handover(edit self) { @moves.clear() }

pub fn Ledger.set_limit(edit self, heap: Size, limit: Memory) {
  proved require heap < @limits.size and @limits.sum() - @limits[heap] + limit <= @machine

  // Every change is listed, with the real total.
  claim @moves == old @moves + [Move { heap, limit, total: @limits.sum() }]

  @total += limit - @limits[heap]
  @limits[heap] = limit
  @moves.push(Move { heap, limit, total: @total })
}
