// The proofs that a marked delay breaks every loop, and stays where it is. None of this runs.
import ./patch { Cord, Patch }
import ./schedule { Schedule, are_marked_as_closing, is_timed_as_marked, same_unmarked }

// Each cord starts at the module where the one before it ends.
spec fn is_chain(cords: [Cord]) -> Bool {
  cords.size > 0 and every i in 1..cords.size { cords[i - 1].to.module == cords[i].from.module }
}

pub proof fn every_loop_has_a_marked_cord(patch: Patch, ring: [Cord]) {
  require every cord in ring { patch.cords.has(cord) }
  require is_chain(ring), ring[ring.size - 1].to.module == ring[0].from.module
  claim any cord in ring { Schedule.of(patch).delayed.has(cord) }

  planned = Schedule.of(patch)

  // No cord dangles, so each one's source has a turn.
  prove every cord in patch.cords { planned.order.has(cord.from.module) }

  if every cord in ring { not planned.delayed.has(cord) } {
    unmarked_cords_lead_onward(planned, ring)
  }
}

// A chain of unmarked cords ends later in the order than it began, so it can't be a loop.
proof fn unmarked_cords_lead_onward(planned: Schedule, chain: [Cord]) {
  require is_chain(chain)
  require every cord in chain {
    is_timed_as_marked(planned, cord) and not planned.delayed.has(cord)
  }

  require every cord in chain { planned.order.has(cord.from.module) }
  claim every i, first in planned.order {
    every j, last in planned.order {
      if first == chain[0].from.module and last == chain[chain.size - 1].to.module { i < j }
    }
  }

  if chain.size > 1 { unmarked_cords_lead_onward(planned, chain[..chain.size - 1]) }
}

// Plugging a cord into an empty input can mark that cord, but never marks or unmarks another.
pub proof fn a_new_cord_moves_no_mark(before: Patch, after: Patch, added: Cord) {
  require after.cords == before.cords + [added]
  claim every cord in before.cords {
    Schedule.of(after).delayed.has(cord) == Schedule.of(before).delayed.has(cord)
  }

  (earlier, later) = (Schedule.of(before).delayed, Schedule.of(after).delayed)
  marks_agree(before.cords, after.cords, earlier, later, before.cords.size)
}

proof fn marks_agree(fewer: [Cord], more: [Cord], earlier: [Cord], later: [Cord], count: Int) {
  require 0 <= count <= fewer.size <= more.size, fewer == more[..fewer.size]
  require are_marked_as_closing(fewer, earlier), are_marked_as_closing(more, later)
  claim every cord in fewer[..count] { earlier.has(cord) == later.has(cord) }

  if count > 0 {
    marks_agree(fewer, more, earlier, later, count - 1)
    same_unmarked(fewer[..count - 1], earlier, later)
  }
}
