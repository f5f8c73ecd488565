import random
import ../patch/helpers { tangle }
import ../patch/patch { Place }
import ./layout { area_of, sockets_of }

fn drawn(area: Area, place: Placement) -> Area {
  Area {
    x: place.x + area.x * place.scale,
    y: place.y + area.y * place.scale,
    width: area.width * place.scale,
    height: area.height * place.scale,
  }
}

test "every module and jack of any patch is in the frame, and clear of the buttons" (seed: u32) {
  var dice = random.new(seed), patch = tangle(seed, most: 30)
  spread = [300.0, 1500.0, 9000.0][dice.below(3)]
  for id in patch.modules.keys() {
    (x, y) = ((dice.float() - 0.5) * spread, (dice.float() - 0.5) * spread)
    patch.adjust(id, :move(Place.nearest(x, y)))
  }

  (width, height) = (320.0 + F64(dice.below(1200)), 220.0 + F64(dice.below(3) * dice.below(300)))
  frame = Area { x: 0.0, y: 0.0, width, height }
  buttons = Area { x: width - 204.0, y: height - 44.0, width: 194.0, height: 34.0 }
  place = showing_all(patch, width, height, buttons)
  for id, module in patch.modules {
    jacks = sockets_of(id, module).map(it => {
      Area { x: it.center.x - 15.0, y: it.center.y - 15.0, width: 30.0, height: 30.0 }
    })

    for area in jacks + [area_of(module.kind, module.place)] {
      expect frame.covers(drawn(area, place)) and not buttons.overlaps(drawn(area, place))
    }
  }
}
