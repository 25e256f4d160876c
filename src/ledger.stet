// The limits that are in force.
//
// Real services can't all change their limits in the same instant, so nothing here changes more
// than one. That makes the claim on Ledger cover every step of a handover, and not only its end.
import ./units { Memory }

pub type Ledger { pub readonly machine: Memory, pub readonly limits: List<Memory> }
  claim @limits.sum() <= @machine

pub fn Ledger.new(machine: Memory, heap_count: Size) -> Ledger {
  claim result.machine == machine and result.limits == List.filled(heap_count, Memory(0))

  Ledger { machine, limits: List.filled(heap_count, Memory(0)) }
}

pub fn Ledger.set_limit(edit self, heap: Size, limit: Memory) {
  proved require heap < @limits.size and @limits.sum() - @limits[heap] + limit <= @machine

  @limits[heap] = limit
}
