// Where a wave that's too high to hear comes from.
//
// Every cord that carries such a wave is dead, so the search for a silence goes straight past the
// module that makes it, and on to whatever feeds that. It can't stop sooner, since only the whole
// trail shows which module that is. So the search keeps to the wave's cords, and the source is then
// picked out of its trail.
import ../patch/patch { Cord, Outlet, Patch }
import ../synth/report { Report }
import ./truth

// Whether this cord brings in a wave that's too high, which then comes out at `outlet`.
pub fn is_brought_by(report: Report, cord: Cord, outlet: Outlet) -> Bool {
  report.levels(cord.from).is_too_high() and report.levels(outlet).is_too_high()
}

// Gives the place on the trail of the cord that leaves the wave's source. That's the module
// farthest back that sends it. In a loop it could be any of them, and then it's a Folder.
pub fn source_on(patch: Patch, report: Report, trail: [Cord]) -> Int? {
  claim if result is some(at) {
    0 <= at < trail.size
      and not truth.is_control(trail[..at + 1])
      and truth.is_at_fault(patch, report, trail[at].from, false, :too_high)
  }

  var source: Int? = none, is_folder = false
  for at, cord in trail {
    invariant not truth.is_control(trail[..at])

    if cord.to.input.is_opener() { break }
    module = patch.modules.get(cord.from.module) else continue
    if module.is_bypassed or not report.levels(cord.from).is_too_high() { continue }
    if is_folder and module.kind != :folder { continue }
    source = at
    is_folder = module.kind == :folder
  }

  source
}
