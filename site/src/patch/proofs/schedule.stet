// The lemmas behind Schedule.of's claims. None of this runs.
part of schedule

proof fn count_grows(fewer: [Bool], more: [Bool], extra: Int) {
  require fewer.size == more.size,
    every i, is_set in fewer {
      if is_set { more[i] }
    }

  claim fewer.count(it => it) <= more.count(it => it)
  claim if 0 <= extra < more.size and more[extra] and not fewer[extra] {
    fewer.count(it => it) < more.count(it => it)
  }

  if more.size > 0 {
    count_grows(fewer[..more.size - 1], more[..more.size - 1], extra)
  }
}

// What `start` feeds is a group that no cord leaves.
proof fn feeds_all_it_leads_to(feeding: Feeding, cords: [Cord], start: ModuleId, end: ModuleId) {
  require every cord in cords { feeding.feeds(cord.from.module, cord.to.module) }
  claim if leads_to(cords, start, end) { feeding.feeds(start, end) }

  fed = fed_by(feeding, start)
  prove is_closed(fed, cords)
  prove fed.has(start)
}

// Only the proof above calls this.
fn fed_by(feeding: Feeding, start: ModuleId) -> List<ModuleId> {
  claim never panics
  claim every id: ModuleId { result.has(id) == feeding.feeds(start, id) }

  var fed = List<ModuleId>()
  for id in 0..most_modules {
    if feeding.feeds(start, id) { fed.push(id) }
  }

  fed
}

proof fn joining_follows(before: Feeding, after: Feeding, cord: Cord, fewer: [Cord], more: [Cord]) {
  require before.follows(fewer), more.has(cord), every it in fewer { more.has(it) }
  require every a: ModuleId {
    every b: ModuleId {
      after.feeds(a, b)
        == (before.feeds(a, b)
          or (before.feeds(a, cord.from.module) and before.feeds(cord.to.module, b)))
    }
  }

  claim after.follows(more)

  prove every group: List<ModuleId> {
    if is_closed(group, more) { is_closed(group, fewer) }
  }
}

// Deciding about one more cord changes nothing for those before it.
proof fn older_marks_stay(older: [Cord], cord: Cord, before: [Cord], after: [Cord]) {
  require not older.has(cord), not before.has(cord), are_marked_as_closing(older, before)
  require after == if closes_loop(cord, older, before) { before + [cord] } else { before }
  claim are_marked_as_closing(older + [cord], after)
  claim unmarked(older + [cord], after)
    == if closes_loop(cord, older, before) {
      unmarked(older, before)
    } else {
      unmarked(older, before) + [cord]
    }

  prove every at in 0..=older.size {
    unmarked((older + [cord])[..at], after) == unmarked(older[..at], before)
  }

  same_unmarked(older, before, after)
}

pub proof fn same_unmarked(cords: [Cord], before: [Cord], after: [Cord]) {
  require every cord in cords { before.has(cord) == after.has(cord) }
  claim unmarked(cords, before) == unmarked(cords, after)
}
