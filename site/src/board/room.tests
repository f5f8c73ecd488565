test "a rack that's filled at one spot has no module on top of another" {
  var patch = Patch()
  wanted = Point { x: each(0.0, 4000.0), y: each(0.0, -1e9) }
  for at in 0..23 {
    kind = Kind.all[at % 11]
    expect patch.add(kind, free_place(patch, kind, wanted)) is not none
  }

  areas = occupied(patch)
  for area in areas { expect areas.count(other => other.overlaps(area)) == 1 }
}
