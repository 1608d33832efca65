// Whether a dish can be topped up. The water is poured in at its mouth, and can't pass a wall.
import math { pi }
import ./polygon { contains }
import ./sink { Sink }
import ./vector { Vector, vec }

pub table Refusal | why: Str {
  no_dish         | "There's no dish to top up."
  overturned      | "That dish isn't facing up."
  covered         | "Another dish is in the way."
}

// A way in is looked for at this many spots across a mouth, with one at each end.
const spots = 21

// The lines along which water may be poured, at every ten degrees up to 70 from upright. They're
// longer than any pile is wide or tall.
const slants: List<Vector> = List.filled_by(15, i => {
  angle = F64(i - 7) * pi / 18.0
  vec(angle.sin(), angle.cos()) * 200.0
})

// Why a dish can't be topped up, or none if it can.
pub fn refusal(sink: Sink, index: Int) -> Refusal? {
  if sink.dishes[index].facing().y <= 0.0 { return :overturned }
  opening = sink.mouth(index).opening
  for i in 0..spots {
    spot = opening.bottom + (opening.top - opening.bottom) * (F64(i) / F64(spots - 1))
    if can_pour_at(spot, sink, index) { return none }
  }

  :covered
}

fn can_pour_at(spot: Vector, sink: Sink, index: Int) -> Bool {
  // Whatever is poured into a guest is the guest's.
  for other, dish in sink.dishes {
    if sink.survey.hosts[other].has(index) and contains(dish.outline.wall, spot) { return false }
  }

  // It's the middle of a wall that counts, so there's a chink even between two that touch.
  slants.any(slant => sink.dishes.all(dish => dish.wall_crossing(spot, spot + slant) is none))
}
