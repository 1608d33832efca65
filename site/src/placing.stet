// Finds room for a new dish, so that it never appears in the middle of another.
import ./dish { Dish }
import ./shapes { Kind }
import ./sink { Sink }
import ./vector { Vector, vec }
import ./room

pub const most_dishes = 12

// The box round a dish, with a little to spare.
data Bounds { left: F64, right: F64, bottom: F64, top: F64 }

fn bounds_of(dish: Dish) -> Bounds {
  Vector { x, y } = dish.position
  var bounds = Bounds { left: x, right: x, bottom: y, top: y }
  for corner in dish.outline.corners() {
    bounds.left = min(bounds.left, corner.x - 0.5)
    bounds.right = max(bounds.right, corner.x + 0.5)
    bounds.bottom = min(bounds.bottom, corner.y - 0.5)
    bounds.top = max(bounds.top, corner.y + 0.5)
  }

  bounds
}

// A dish at `x`, or as near as the sides allow, that's just above the water and the dishes there.
fn lowest_at(sink: Sink, kind: Kind, angle: F64, x: F64) -> Dish {
  own = bounds_of(Dish(kind, Vector {}, angle))
  middle = x.clamp(-room.side - own.left, room.side - own.right)
  var floor = sink.survey.sink_level()
  for other in sink.dishes.map(dish => bounds_of(dish)) {
    if other.left < middle + own.right and middle + own.left < other.right {
      floor = max(floor, other.top)
    }
  }

  Dish(kind, vec(middle, floor - own.bottom), angle)
}

// A dish that's set down in the emptiest part of the sink, or none if there's no room.
pub fn set_down(sink: Sink, kind: Kind, angle: F64) -> Dish? {
  spots = List.filled_by(39, i => lowest_at(sink, kind, angle, 2.0 * F64(i) - room.side))

  // Of the spots that are about as low, the nearest to the middle is best, unless it's under the
  // tap.
  best = try spots.min_by(dish => {
    is_under_tap = sink.plumbing.tap > 0
      and (dish.position.x - sink.plumbing.aim).abs() < dish.mouth_width() / 2.0 + 1.0
    dish.position.y + 0.02 * dish.position.x.abs() + if is_under_tap { 3.0 } else { 0.0 }
  })

  if has_room(sink, best) { best } else { none }
}

// A dish that's brought in by hand at `point`, or above it if something's in the way.
pub fn bring_in(sink: Sink, kind: Kind, angle: F64, point: Vector) -> Dish? {
  lowest = lowest_at(sink, kind, angle, point.x)
  dish = Dish(kind, vec(lowest.position.x, max(lowest.position.y, point.y)), angle)
  if has_room(sink, dish) { dish } else { none }
}

fn has_room(sink: Sink, dish: Dish) -> Bool {
  sink.dishes.size < most_dishes and dish.position.y <= room.ceiling
}
