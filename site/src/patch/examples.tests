import ../board/layout { area_of }
import ../synth/helpers { play, started }
import ../synth/notes { Playing }
import ../synth/report { speaker_outlet }
import ./schedule { Schedule }

test "every example is loud enough, and uses all of its modules" {
  patch = Example.all[each(0..Example.all.size)].patch()
  var engine = started(patch, playing: Playing { is_down: true })
  _ = play(edit engine, 24_000)
  expect 0.2 < engine.report().levels(speaker_outlet).loudness < 0.8
  for id, _ in patch.modules {
    expect id == speaker_id or patch.cords.any(cord => cord.from.module == id)
  }
}

test "no example has one module on top of another" {
  areas = Example.all[each(0..Example.all.size)].patch().modules
    .map((_, it) => area_of(it.kind, it.place))
  for area in areas { expect areas.count(other => other.overlaps(area)) == 1 }
}

expect Example.all.filter(it => Schedule.of(it.patch()).delayed.size > 0).map(it => it.title)
  == ["Feedback beast"]
