// How the search's own values relate to truth.stet, and the lemmas about trails. None of this runs.
part of silence

spec fn Search.has_traced(self, suspect: Suspect) -> Bool {
  truth.is_dead_trail(@patch, @report, suspect.trail)
    and suspect.outlet == truth.end_of(suspect.trail)
    and (suspect.need == :lift) == truth.is_control(suspect.trail)
    and @patch.modules.has(suspect.outlet.module)
}

spec fn Search.may_follow(self, suspect: Suspect, cord: Cord) -> Bool {
  truth.is_step_back(@patch, @report, suspect.outlet.module, suspect.need == :lift, cord)
}

spec fn Search.is_right(self, suspect: Suspect, answer: Answer) -> Bool {
  match answer {
    :fault(cause) =>
      truth.is_at_fault(@patch, @report, suspect.outlet, suspect.need == :lift, cause)
    :dead(cords) => cords.size > 0 and every cord in cords { @may_follow(suspect, cord) }
  }
}

spec fn Search.has_channels(self, suspect: Suspect, channels: [(Input, Knob)]) -> Bool {
  module = @patch.modules.get(suspect.outlet.module) else return false
  match module.kind {
    :speaker => channels == [(:sound, :volume)]
    :mixer => channels == [(:a, :level_a), (:b, :level_b), (:c, :level_c)]
    else => false
  }
}

spec fn Search.has_live_channel(self, suspect: Suspect, channels: [(Input, Knob)]) -> Bool {
  any channel in channels {
    truth.has_live_cord(@patch, @report, suspect.outlet.module, channel.0, suspect.need == :lift)
  }
}

spec fn Search.are_empty(self, suspect: Suspect, channels: [(Input, Knob)]) -> Bool {
  every channel in channels { truth.is_empty(@patch, suspect.outlet.module, channel.0) }
}

spec fn Search.are_channel_cords(self, suspect: Suspect, cords: [(Cord, F64)]) -> Bool {
  every it in cords {
    @patch.cords.has(it.0)
      and it.0.to.module == suspect.outlet.module
      and it.0.to.input is :sound | :a | :b | :c
  }
}

// The knob that's been found holds its channel down. If there's none, no knob so far does.
spec fn Search.is_low_knob_found(
  self,
  suspect: Suspect,
  channels: [(Input, Knob)],
  done: Int,
  found: Knob?,
) -> Bool {
  match found {
    some(low) => any channel in channels { channel.1 == low and @holds_down(suspect, channel) }
    none => every channel in channels[..done] { not @holds_down(suspect, channel) }
  }
}

spec fn Search.holds_down(self, suspect: Suspect, channel: (Input, Knob)) -> Bool {
  module = @patch.modules.get(suspect.outlet.module) else return false
  any cord in @patch.cords {
    cord.to == Inlet { module: suspect.outlet.module, input: channel.0 }
      and truth.is_held_down(@report, cord, module.value(channel.1), suspect.need == :lift)
  }
}

proof fn trail_is_cut(patch: Patch, report: Report, trail: [Cord], size: Int) {
  require truth.is_dead_trail(patch, report, trail), 0 <= size < trail.size
  claim truth.is_dead_trail(patch, report, trail[..size])
  claim trail[size].to.module == truth.end_of(trail[..size]).module
}

// Until the search first turns back, the next suspect's trail has passed all that it has seen.
spec fn is_on_first_way(waiting: [Suspect], seen: Set<(Outlet, Need)>) -> Bool {
  next = waiting.last() else return false
  every it in seen {
    any cord in next.trail { cord.to.module == it.0.module }
  }
}

// Each of a module's three possible outputs may be examined for each of the two needs.
const most_suspects = most_modules * 6

proof fn suspects_are_few(seen: Set<(Outlet, Need)>) {
  claim seen.size <= most_suspects

  pigeonhole_in_range(
    seen.items(),
    it => it.key.0.module * 6 + Int(it.key.0.output) * 2 + Int(it.key.1),
    0,
    most_suspects,
  )
}
