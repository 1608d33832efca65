// Guests can fill a hollow from side to side, over some range of heights. A single drop would then
// move its level across that whole range, and with it the lift on every guest. So a chink is always
// left open beside them, and the level rises steadily with the water.
import ./basin { Guest }
import ./polygon { Surface }
import ./vector { Vector }

// The open water in a hollow is never narrower than this, in centimeters.
const least_width = 0.06

// Room that's added between two heights, and how wide it is at each.
pub data Chink { bottom: F64, top: F64, bottom_width: F64, top_width: F64 }

// A height at which the open width jumps, or starts to change at another rate.
data Bend { height: F64, jump: F64, flare: F64 }

// Heights are measured from `datum`.
pub fn find_chinks(hollow: [Vector], guests: [Guest], datum: Surface) -> List<Chink> {
  var bends = List<Bend>(), chinks = List<Chink>()
  add_bends(edit bends, hollow, datum, 1.0)
  for guest in guests { add_bends(edit bends, guest.hull, datum, -1.0) }
  bends.sort_by(bend => bend.height)

  // Between two bends, the width that's lacking changes steadily from `below` to `lack`.
  var lack = least_width, flare = 0.0
  for i in 1..bends.size {
    (bottom, top) = (bends[i - 1].height, bends[i].height)
    flare += bends[i - 1].flare
    below = lack - bends[i - 1].jump
    lack = below - flare * (top - bottom)
    if top == bottom or (below <= 0.0 and lack <= 0.0) { continue }
    chinks.push(Chink {
      bottom: if below < 0.0 { bottom + below / flare } else { bottom },
      top: if lack < 0.0 { bottom + below / flare } else { top },
      bottom_width: max(below, 0.0),
      top_width: max(lack, 0.0),
    })
  }

  chinks
}

// An edge that runs upward is on a polygon's right, so its x adds to the width. Each corner ends
// one edge and starts the next, and the width only jumps there if one of them is level.
fn add_bends(edit bends: List<Bend>, polygon: [Vector], datum: Surface, sign: F64) {
  var ending = flare_of(polygon[polygon.size - 1], polygon[0], datum)
  for i, corner in polygon {
    starting = flare_of(corner, polygon[(i + 1) % polygon.size], datum)
    jump = (if starting is none { 0.0 } else { corner.x })
      - (if ending is none { 0.0 } else { corner.x })
    flare = (starting else 0.0) - (ending else 0.0)
    bends.push(Bend { height: -datum.depth_of(corner), jump: sign * jump, flare: sign * flare })
    ending = starting
  }
}

// How far an edge runs to the right for each centimeter that it rises, or none if it's level.
fn flare_of(from: Vector, to: Vector, datum: Surface) -> F64? {
  rise = datum.depth_of(from) - datum.depth_of(to)
  if rise.abs() < 1e-6 { none } else { (to.x - from.x) / rise }
}

// The area of a chink that's under `height`, and its width there.
pub fn Chink.measure(self, height: F64) -> (F64, F64) {
  if height <= @bottom { return (0.0, 0.0) }
  if height >= @top {
    return ((@top - @bottom) * (@bottom_width + @top_width) / 2.0, 0.0)
  }

  width = @bottom_width + (@top_width - @bottom_width) * (height - @bottom) / (@top - @bottom)
  ((height - @bottom) * (@bottom_width + width) / 2.0, width)
}
