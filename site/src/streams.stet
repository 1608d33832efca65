// How drops fall, run off the outsides of dishes, and land.
import ./dish { Dish }
import ./news { Splash }
import ./partitions { is_on_wet_side }
import ./polygon { contains, entry_edge }
import ./room { area_of, gravity, tick }
import ./survey { Survey }
import ./vector { Vector, vec }
import ./water { Flight, Pool, Water }

// Water keeps at least this speed along a surface, so that it runs off a flat one.
const runoff_speed = 30.0

// A drop that's still on a dish after this many seconds is wedged, and trickles round it.
const patience = 1.5

pub fn fall(edit water: Water, dishes: [Dish], survey: Survey) -> List<Splash> {
  claim water.in_dishes.size == old water.in_dishes.size
  claim water.from_tap == old water.from_tap and water.drained == old water.drained
  claim every index, amount in water.in_dishes {
    amount == old water.in_dishes[index]
      or (amount > old water.in_dishes[index] and result.any(it => it.pool == :dish(index)))
  }

  innermost_first = survey.outermost_first().reversed()
  var splashes = List<Splash>()
  for index in reverse 0..water.falling.size {
    invariant every dish, amount in water.in_dishes {
      amount == old water.in_dishes[dish]
        or (amount > old water.in_dishes[dish] and splashes.any(it => it.pool == :dish(dish)))
    }

    var flight = copy water.falling[index].flight
    if fly(edit flight, dishes, innermost_first, survey) is some(hit) {
      pool = pool_that_takes(flight, hit, dishes, survey)
      area = area_of(water.falling[index].amount)
      splashes.push(Splash { pool, point: flight.position, area, speed: flight.velocity.length() })
      water.land(index, pool)
    } else {
      water.move_drop(index, flight)
    }
  }

  splashes
}

// A spill can be turned back into its own dish, or run into a neighbor that spills back. So it
// can't join an overflowing dish whose water is higher than the lip that it left, and trickles
// round it.
fn pool_that_takes(flight: Flight, hit: Pool, dishes: [Dish], survey: Survey) -> Pool {
  (:dish(index), some(start)) = (hit, flight.spilled_from) else return hit
  surface = survey.puddles[index].surface
  (left, right) = dishes[index].lips()
  is_refused = [left, right].any(lip => surface.height_at(lip.x) > max(lip.y, start))
  if is_refused { survey.pool_beside(index, flight.position) } else { hit }
}

// Moves a drop on by a tick, and returns the pool that it has landed in, if any.
fn fly(edit flight: Flight, dishes: [Dish], order: [Int], survey: Survey) -> Pool? {
  start = flight.position

  // The dishes have moved since the drop did, unless it has only just been spilled.
  lag = min(flight.age, tick)
  flight.age += tick
  flight.velocity.y -= gravity * tick
  flight.position += flight.velocity * tick
  flight.position.x = flight.position.x.clamp(-room.side + 0.1, room.side - 0.1)

  // A tick's fall can be longer than a wall is thick, so it stops at the first one in its way.
  for dish in dishes {
    flight.position = cut_short(flight.position, start, lag, dish)
  }

  var has_bounced = false
  for index in order {
    match meet(flight.position, start, lag, dishes[index]) {
      :missed => continue
      :caught if is_on_wet_side(survey.partitions[index], start) => return :dish(index)
      :caught => return survey.pool_at(start)
      :struck(_, _) if has_bounced or flight.age > patience =>
        return wedged_in(start, index, survey)
      :struck(corner, normal) => run_off(edit flight, dishes[index], corner, normal)
    }

    // Running off one wall can't take it through another.
    end = flight.position
    is_wedged = dishes.any(dish => cut_short(end, start, lag, dish) != end)
    if is_wedged { return wedged_in(start, index, survey) }
    has_bounced = true
  }

  pool = survey.pool_at(flight.position)
  if survey.basin(pool).surface.depth_of(flight.position) >= 0.0 { pool } else { none }
}

// The pool that a drop trickles into, once it's wedged against the outside of a dish.
fn wedged_in(point: Vector, dish: Int, survey: Survey) -> Pool {
  pool = survey.pool_at(point)
  if pool == :dish(dish) { survey.pool_beside(dish, point) } else { pool }
}

// Where a drop's path first crosses the middle of a dish's wall, or else its end.
fn cut_short(end: Vector, start: Vector, lag: F64, dish: Dish) -> Vector {
  if is_far(end, dish) { return end }
  dish.wall_crossing(origin(start, lag, dish), end) else end
}

fn is_far(point: Vector, dish: Dish) -> Bool {
  (point - dish.position).length() > dish.reach() + 4.0
}

// Where a drop came from, as a moving dish sees it.
fn origin(start: Vector, lag: F64, dish: Dish) -> Vector { start + dish.velocity_at(start) * lag }

// A drop is caught by the inside of a wall, and strikes an edge of the outside.
type Meeting = missed | caught | struck(corner: Vector, normal: Vector)

fn meet(end: Vector, start: Vector, lag: F64, dish: Dish) -> Meeting {
  if is_far(end, dish) or dish.beyond_mouth(end) > 0.0 { return :missed }
  from = origin(start, lag, dish)
  if contains(dish.outline.cavity, from) {
    return if contains(dish.outline.cavity, end) { :missed } else { :caught }
  }

  hull = dish.outline.hull
  if not contains(hull, end) { return :missed }
  edge = entry_edge(hull, from, end)
  if edge == hull.size - 1 {
    // That edge is the mouth.
    return if contains(dish.outline.cavity, end) { :missed } else { :caught }
  }

  :struck(hull[edge], -(hull[edge + 1] - hull[edge]).unit().left())
}

fn run_off(edit flight: Flight, dish: Dish, corner: Vector, normal: Vector) {
  flight.position += normal * ((corner - flight.position).dot(normal) + 0.1)
  carried = dish.velocity_at(flight.position)
  along = normal.left()
  speed = (flight.velocity - carried).dot(along)

  // It runs downhill, or away from the middle of a surface that's flat.
  downhill = vec(0.02 * (flight.position.x - dish.position.x), -1.0).dot(along)
  flight.velocity =
    carried + along * (0.9 * speed.abs()).clamp(runoff_speed, 120.0).copysign(downhill)
}
