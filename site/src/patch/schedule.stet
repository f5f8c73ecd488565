// Decides the order in which the modules run, and which cords have to arrive a sample late.
//
// The cords are taken in the order that they were plugged in, and one is delayed if it would close
// a loop. So the mark lands on the cord that a person would call the feedback.
import ./patch { Cord, ModuleId, Patch, most_modules }

part proofs/schedule

pub data Schedule { order: List<ModuleId>, delayed: List<Cord> }

pub fn Schedule.of(patch: Patch) -> Schedule {
  // Each module has exactly one turn.
  claim is_permutation(result.order, patch.modules.keys())
  claim every cord in patch.cords { is_timed_as_marked(result, cord) }

  // No cord is delayed for nothing.
  claim every cord in result.delayed { leads_to(patch.cords, cord.to.module, cord.from.module) }

  // The marked cord is the one that closed its loop.
  claim every cord in result.delayed { patch.cords.has(cord) }
  claim are_marked_as_closing(patch.cords, result.delayed)

  var feeding = Feeding(), delayed = List<Cord>()
  for at, cord in patch.cords {
    invariant every done in patch.cords[..at] {
      delayed.has(done) or feeding.is_upstream(done.from.module, done.to.module)
    }

    invariant every late in delayed { feeding.feeds(late.to.module, late.from.module) }
    invariant every late in delayed { patch.cords[..at].has(late) }
    invariant feeding.follows(unmarked(patch.cords[..at], delayed))

    // Each cord's mark is settled in its turn, by the cords before it alone.
    invariant are_marked_as_closing(patch.cords[..at], delayed)

    spec older = patch.cords[..at]
    spec marked = delayed
    spec before = feeding
    prove patch.cords[..at + 1] == older + [cord]
    proof feeds_all_it_leads_to(feeding, unmarked(older, delayed), cord.to.module, cord.from.module)
    prove closes_loop(cord, older, delayed) == feeding.feeds(cord.to.module, cord.from.module)
    if feeding.feeds(cord.to.module, cord.from.module) {
      delayed.push(cord)
      proof older_marks_stay(older, cord, marked, delayed)
    } else {
      feeding = feeding.joined(cord.from.module, cord.to.module)
      proof older_marks_stay(older, cord, marked, delayed)
      proof joining_follows(before, feeding, cord, patch.cords, patch.cords)
      proof joining_follows(
        before,
        feeding,
        cord,
        unmarked(older, marked),
        unmarked(older + [cord], delayed),
      )
    }
  }

  prove every a: ModuleId {
    every b: ModuleId {
      if feeding.is_upstream(a, b) { feeding.feeder_count(a) < feeding.feeder_count(b) }
    }
  } by {
    count_grows(feeding.rows[a], feeding.rows[b], b)
  }

  // A module has all the feeders of whatever feeds it, and itself besides, so it sorts later.
  Schedule { order: patch.modules.keys().sorted_by(id => feeding.feeder_count(id)), delayed }
}

// An unmarked cord's source runs before its target, so it carries this sample. A marked cord's
// source hasn't yet run when its target does, so it carries the sample before.
pub spec fn is_timed_as_marked(schedule: Schedule, cord: Cord) -> Bool {
  every i, source in schedule.order {
    every j, target in schedule.order {
      if source == cord.from.module and target == cord.to.module {
        schedule.delayed.has(cord) == (i >= j)
      }
    }
  }
}

// Exactly those cords are marked that closed a loop.
pub spec fn are_marked_as_closing(cords: [Cord], marked: [Cord]) -> Bool {
  opaque
  every at, cord in cords { marked.has(cord) == closes_loop(cord, cords[..at], marked) }
}

// The cord makes a loop with older cords, none of which is marked already.
pub spec fn closes_loop(cord: Cord, older: [Cord], marked: [Cord]) -> Bool {
  leads_to(unmarked(older, marked), cord.to.module, cord.from.module)
}

pub spec fn unmarked(cords: [Cord], marked: [Cord]) -> [Cord] {
  cords.filter(cord => not marked.has(cord))
}

// Cords lead from `start` to `end` if there's no way to fence them apart: every group of modules
// that has `start`, and that no cord leaves, has `end` too.
pub spec fn leads_to(cords: [Cord], start: ModuleId, end: ModuleId) -> Bool {
  every group: List<ModuleId> {
    if group.has(start) and is_closed(group, cords) { group.has(end) }
  }
}

spec fn is_closed(group: [ModuleId], cords: [Cord]) -> Bool {
  every cord in cords {
    if group.has(cord.from.module) { group.has(cord.to.module) }
  }
}

// Which modules feed which within one sample, by any number of cords. Each counts as feeding
// itself.
type Feeding { rows: List<List<Bool>> }
  claim @rows.size == most_modules and every row in @rows { row.size == most_modules }
  claim every a: ModuleId {
    every b: ModuleId { (@rows[b][a] and @rows[a][b]) == (a == b) }
  }
  claim every a: ModuleId {
    every b: ModuleId {
      every c: ModuleId {
        if @rows[b][a] and @rows[c][b] { @rows[c][a] }
      }
    }
  }

fn Feeding.new() -> Feeding {
  Feeding { rows: List.filled_by(most_modules, b => List.filled_by(most_modules, a => a == b)) }
}

fn Feeding.feeds(self, a: ModuleId, b: ModuleId) -> Bool { @rows[b][a] }

spec fn Feeding.is_upstream(self, a: ModuleId, b: ModuleId) -> Bool { a != b and @feeds(a, b) }

// It has nothing that these cords don't account for.
spec fn Feeding.follows(self, cords: [Cord]) -> Bool {
  every a: ModuleId {
    every b: ModuleId {
      if @feeds(a, b) { leads_to(cords, a, b) }
    }
  }
}

fn Feeding.feeder_count(self, id: ModuleId) -> Int { @rows[id].count(feeds => feeds) }

fn Feeding.joined(self, from: ModuleId, to: ModuleId) -> Feeding {
  proved require not @feeds(to, from)
  claim every a: ModuleId {
    every b: ModuleId {
      result.feeds(a, b) == (@feeds(a, b) or (@feeds(a, from) and @feeds(to, b)))
    }
  }

  rows = List.filled_by(most_modules, b => {
    List.filled_by(most_modules, a => @feeds(a, b) or (@feeds(a, from) and @feeds(to, b)))
  })

  Feeding { rows }
}
