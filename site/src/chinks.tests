import ./basin { Basin }
import ./polygon { Polygon }
import ./vector { vec }

fn box(left: F64, bottom: F64, right: F64, top: F64) -> Polygon {
  [vec(left, top), vec(left, bottom), vec(right, bottom), vec(right, top)]
}

// The level in a tub that's 10 cm each way.
fn level_of(water: F64, hulls: [Polygon], slope: F64 = 0.0) -> F64 {
  guests = hulls.map(hull => Guest { dish: 0, hull })
  Basin(box(0.0, 0.0, 10.0, 10.0), guests, water, slope, can_choke: true).surface.pivot.y
}

test "guests that leave room beside them need no chink" {
  expect level_of(15.0, [box(1.0, 1.0, 6.0, 3.0)]).is_near(2.0, 1e-6)
  expect level_of(50.0, [box(1.0, 1.0, 6.0, 3.0)]).is_near(6.0, 1e-6)
}

test "the level climbs steadily past guests that span the hollow, even if they overlap" {
  hulls = [box(0.0, 2.0, each(5.0, 7.0), 6.0), box(5.0, 2.0, 10.0, 6.0)]
  expect level_of(20.06, hulls).is_near(3.0, 1e-4) and level_of(20.18, hulls).is_near(5.0, 1e-4)
  expect level_of(30.24, hulls).is_near(7.0, 1e-6)
}

type Spot = Int where 0 <= it <= 10
type Diamonds = List<(Spot, Spot)> where it.size <= 4

// A guest that has a corner on each of the tub's sides.
fn diamond(x: F64, y: F64) -> Polygon {
  [vec(0.0, y), vec(x, y - 2.0), vec(10.0, y), vec(x, y + 2.0)]
}

test "a drop more always raises the level, and never by much" (middles: Diamonds, lean: Spot) {
  hulls = middles.map(((x, y)) => diamond(F64(x), 2.0 + 0.6 * F64(y)))
  levels = List.filled_by(400, i => level_of(0.01 + 0.25 * F64(i), hulls, 0.04 * F64(lean)))
  for i in 1..levels.size { expect 0.0 < levels[i] - levels[i - 1] <= 0.25 / 0.06 + 1e-4 }
}
