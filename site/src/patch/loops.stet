// The proof that a marked delay breaks every loop. None of this runs.
import ./patch { Cord, Patch }
import ./schedule { Schedule, is_timed_as_marked }

// Each cord starts at the module where the one before it ends.
spec fn is_chain(cords: [Cord]) -> Bool {
  cords.size > 0 and every i in 1..cords.size { cords[i - 1].to.module == cords[i].from.module }
}

pub proof fn every_loop_has_a_marked_cord(patch: Patch, ring: [Cord]) {
  require every cord in ring { patch.cords.has(cord) }
  require is_chain(ring), ring[ring.size - 1].to.module == ring[0].from.module
  claim any cord in ring { Schedule.of(patch).delayed.has(cord) }

  planned = Schedule.of(patch)
  if every cord in ring { not planned.delayed.has(cord) } {
    unmarked_cords_lead_onward(planned, ring)
  }
}

// A chain of unmarked cords ends later in the order than it began, so it can't be a loop.
proof fn unmarked_cords_lead_onward(planned: Schedule, chain: [Cord]) {
  require is_chain(chain)
  require every cord in chain {
    is_timed_as_marked(planned, cord) and not planned.delayed.has(cord)
  }

  require every cord in chain { planned.order.has(cord.from.module) }
  claim every i, first in planned.order {
    every j, last in planned.order {
      if first == chain[0].from.module and last == chain[chain.size - 1].to.module { i < j }
    }
  }

  if chain.size > 1 { unmarked_cords_lead_onward(planned, chain[..chain.size - 1]) }
}
