// Tells a saved sink that play could have given from one that it couldn't. To refuse a real one
// would lose someone's pile, so each limit is well beyond what the roughest play reaches. Every
// test here is false of a number that isn't finite.
import ./contacts { SavedContact, friction }
import ./dish { Dish, SavedDish, steepest_slosh }
import ./placing { most_dishes }
import ./polygon { area, nearest_on_edge }
import ./room { area_of, faucet_reach }
import ./shapes { Edge, Kind }
import ./sink { Sink }
import ./snapshot { Snapshot }
import ./water { Drop }

// A dish can be lifted or flung out of the picture, but not this high.
const highest_dish = 150.0
const highest_drop = 500.0

// These are in centimeters or radians a second. A blow can take a dish past its top speed for a
// tick.
const most_speed = 600.0
const most_spin = 100.0
const most_drop_speed = 1500.0

const most_pressure = 500_000.0
const most_drops = 3000
const oldest_drop = 10.0
const trial_ticks = 12

// That's a century of seconds, and of microliters from a wide open tap.
const longest_play = 3.2e9
const most_from_tap = 2_560_000_000_000_000

// A dish that's put away drops all of its water at once, and four pots can stand on each other. So
// for a moment, one drop or one dish's excess can be this large.
const potful = area(Kind.pot.shape().outline.cavity)
const biggest_drop = 4.0 * potful

// Whether its numbers are all in range, so that it's safe to build a sink from them.
pub fn is_in_range(saved: Snapshot) -> Bool {
  if saved.dishes.size > most_dishes or saved.in_dishes.size != saved.dishes.size { return false }
  for index, dish in saved.dishes {
    if not can_move_so(dish) or not can_hold(dish, area_of(saved.in_dishes[index])) { return false }
  }

  saved.from_tap <= most_from_tap
    and saved.falling.size <= most_drops
    and saved.falling.all(drop => can_fall(drop))
    and area_of(saved.from_tap) - area_of(saved.drained) <= 2.0 * room.side * room.ceiling
    and saved.contacts.all(contact => can_press(contact))
    and [saved.spout_x, saved.aim].all(x => x.abs() <= faucet_reach)
    and 0.0 <= saved.seconds_alone <= longest_play
}

fn can_move_so(dish: SavedDish) -> Bool {
  dish.position.x.abs() <= room.side
    and 0.0 <= dish.position.y <= highest_dish
    and dish.angle.abs() <= longest_play
    and dish.velocity.length() <= most_speed
    and dish.jolt.length() <= 2.0 * most_speed
    and dish.spin.abs() <= most_spin
    and dish.slosh.abs() <= steepest_slosh
    and dish.slosh_rate.abs() <= most_spin
}

// A dish also counts the air that its guests let out, and that can be more than it has room for.
fn can_hold(dish: SavedDish, water: F64) -> Bool {
  hollow = area(dish.kind.shape().outline.cavity)
  water <= hollow + biggest_drop and 0.0 <= (dish.air else 0.0) <= hollow + potful
}

// A spill starts a little beyond its lip, which may be against the side or the floor.
fn can_fall(drop: Drop) -> Bool {
  flight = drop.flight
  0.0 < area_of(drop.amount) <= biggest_drop
    and flight.position.x.abs() <= room.side + 3.0
    and [flight.position.y, flight.spilled_from else 0.0].all(y => -3.0 <= y <= highest_drop)
    and flight.velocity.length() <= most_drop_speed
    and 0.0 <= flight.age <= oldest_drop
}

// A link may have rounded the two impulses.
fn can_press(contact: SavedContact) -> Bool {
  (pressure, rub) = contact.impulses else return true
  0.0 < pressure <= most_pressure and rub.abs() <= 1.001 * friction * pressure
}

// Whether its dishes are all in the kitchen, and none is through another.
pub fn fits_kitchen(sink: Sink) -> Bool {
  for index, dish in sink.dishes {
    is_inside = dish.outline.corners().all(it => it.x.abs() <= room.side + 0.5 and it.y >= -0.5)
    if not is_inside or sink.dishes[..index].any(other => is_tangled(dish, other)) { return false }
  }

  true
}

// Forces that are each in range can still be so far out of balance that they'd drive one dish
// through another. That shows within a few ticks, so they're tried on a copy.
pub fn holds_together(take sink: Sink) -> Bool {
  for _ in 0..trial_ticks {
    sink.step()
    if not fits_kitchen(sink) { return false }
  }

  true
}

fn is_tangled(dish: Dish, other: Dish) -> Bool {
  if not dish.is_near(other) { return false }
  theirs = other.outline.edges()
  dish.outline.edges().any(a => theirs.any(b => is_through(a, b)))
}

// Walls yield a little, but their middles never meet.
fn is_through(a: Edge, b: Edge) -> Bool {
  (has_an_end_on_each_side(a, b) and has_an_end_on_each_side(b, a))
    or ends_on(a, b)
    or ends_on(b, a)
}

fn has_an_end_on_each_side(edge: Edge, line: Edge) -> Bool {
  along = line.to - line.from
  along.cross(edge.from - line.from) * along.cross(edge.to - line.from) < 0.0
}

fn ends_on(edge: Edge, other: Edge) -> Bool {
  [edge.from, edge.to].any(
    end => (nearest_on_edge(other.from, other.to, end) - end).length() < 0.01
  )
}
