// Measures the mouth of a dish, and works out how fast water passes through. Whether it may, and
// which way, is decided in rim.stet.
import ./crossing { is_true_rim }
import ./dish { Dish }
import ./news { Burp }
import ./polygon { contains, cuts_along }
import ./rim { Flow, Rim }
import ./room { amount_of, area_of, gravity, tick }
import ./survey { Survey }
import ./vector { Vector, vec }
import ./water { Flight, Pool, Water }

// A gap between two pools is open air if it's taller than this. A full host's level comes and goes
// by less.
const tallest_bubble = 1.0

pub data Mouth { dish: Int, around: Pool, rim: Rim, lower_lip: Vector, upper_lip: Vector }

pub fn Mouth.new(index: Int, dish: Dish, survey: Survey) -> Mouth {
  claim result.dish == index and is_true_rim(result.rim, survey, index, dish, result.around)

  puddle = survey.puddles[index]
  (left, right) = dish.lips()
  lean = puddle.surface.depth_of(left) - puddle.surface.depth_of(right)
  (lower_lip, upper_lip) = if lean >= 0.0 { (left, right) } else { (right, left) }

  excess = if puddle.heaped > 0.0 { amount_of(puddle.heaped * dish.mouth_width()) } else { 0 }
  var around = pool_around(index, lower_lip, upper_lip, survey)
  if excess > 0 { around = outlet(index, lower_lip, around, survey) }

  // Both levels are read at the lower lip, and the upper one's height allows for any slosh.
  rim = Rim {
    lower_lip: lower_lip.y,
    upper_lip: lower_lip.y + lean.abs(),
    inside: puddle.surface.height_at(lower_lip.x),
    outside: survey.basin(around).surface.height_at(lower_lip.x),
    excess,
  }

  var mouth = Mouth { dish: index, around, rim, lower_lip, upper_lip }
  mouth.rim.is_blocked = rim.outside < rim.lower_lip < rim.inside and mouth.is_choked(dish, survey)
  mouth
}

// Whether another dish's wall or water lies across the lower lip, and would turn a stream back.
fn Mouth.is_choked(self, dish: Dish, survey: Survey) -> Bool {
  spout = @spout(dish).position
  basin = survey.basin(survey.pool_at(spout))
  basin.surface.depth_of(@lower_lip) > 0.0
    or basin.guests.any(it => it.dish != @dish and contains(it.hull, spout))
}

// A mouth may be partly in another dish, so it opens on the highest water that touches it. Water
// that hangs over a stretch of open air doesn't count.
fn pool_around(index: Int, lower_lip: Vector, upper_lip: Vector, survey: Survey) -> Pool {
  claim if result is :dish(host) { survey.hosts[index].has(host) }

  if survey.hosts[index].is_empty() { return :sink }

  // Between one cut and the next, the mouth is in a single pool.
  var cuts: List<F64> = [0.0, 1.0]
  for host in survey.hosts[index] {
    cuts.append(cuts_along(survey.puddles[host].outline, lower_lip, upper_lip))
  }

  cuts.sort()
  points = cuts.map(cut => lower_lip + (upper_lip - lower_lip) * cut)
  var around = survey.pool_beside(index, lower_lip), wet_up_to = lower_lip.y
  for i in 1..points.size {
    invariant if around is :dish(host) { survey.hosts[index].has(host) }

    (bottom, top) = (points[i - 1], points[i])
    if bottom.y > wet_up_to + tallest_bubble { break }
    pool = survey.pool_beside(index, (bottom + top) / 2.0)
    depth = survey.basin(pool).surface.depth_of(bottom)
    if depth <= 0.0 { continue }
    around = pool
    wet_up_to = min(bottom.y + depth, top.y)
  }

  around
}

// The pool that takes a dish's excess. It's the one that its mouth opens on, unless that one would
// only hand the excess back.
fn outlet(index: Int, lower_lip: Vector, opens_on: Pool, survey: Survey) -> Pool {
  claim result == opens_on or if result is :dish(host) { survey.hosts[index].has(host) }

  below = survey.pool_beside(index, lower_lip)
  pool = if survey.basin(below).surface.depth_of(lower_lip) < 0.0 { below } else { opens_on }

  // In a pile, each of a ring of dishes can be in the next, and all of them full.
  :dish(host) = pool else return :sink
  if survey.puddles[host].heaped > 0.0 and survey.is_within(host, index) { :sink } else { pool }
}

pub fn Mouth.is_awash(self) -> Bool { @rim.outside > @rim.lower_lip }
pub fn Mouth.is_under_water(self) -> Bool { @rim.outside > @rim.upper_lip }

// Lets a tick's worth of water through. If that pushes air out under water, it returns the burp.
pub fn Mouth.pass_water(self, dish: Dish, survey: Survey, edit water: Water) -> Burp? {
  claim water.in_dishes.size == old water.in_dishes.size
  claim water.from_tap == old water.from_tap and water.drained == old water.drained
  claim every index, amount in water.in_dishes {
    if amount != old water.in_dishes[index] {
      is_gain = amount > old water.in_dishes[index]
      (index == @dish and @rim.flow() == if is_gain { Flow.inward } else { Flow.outward })
        or (@around == :dish(index)
          and @rim.flow() == if is_gain { Flow.outward } else { Flow.inward })
    }
  }

  before = water.in_dishes[@dish]
  wanted = min(@flow_rate(dish) * tick, 0.5 * @evening_area(dish, survey, water))
  water.cross_rim(@dish, @around, @rim, amount_of(wanted), @spout(dish))

  // The air in an upright dish is only a dent in the surface, so it makes no bubbles.
  gained = water.in_dishes[@dish] - before
  if gained <= 0 or not @is_under_water() or dish.facing().y > 0.7 { return none }
  Burp { dish: @dish, point: @upper_lip, area: area_of(gained), surface: @rim.outside }
}

// The area that passes in a second, as over a weir. A mouth that faces down is open all across.
fn Mouth.flow_rate(self, dish: Dish) -> F64 {
  inside = @pushing_level(dish)
  (high, low) = (max(inside, @rim.outside), min(inside, @rim.outside))
  head = max(high - max(low, @rim.lower_lip), 0.0)
  depth = (high - @rim.lower_lip).clamp(0.0, dish.mouth_width())
  opening = 0.3 + depth + 0.3 * dish.mouth_width() * max(-dish.facing().y, 0.0)
  0.5 * opening * (2.0 * gravity * head).sqrt()
}

// The level that drives water out of a dish. It's the dish's own, unless its excess is heaped on
// the pool above.
fn Mouth.pushing_level(self, dish: Dish) -> F64 {
  if not @rim.is_squeezed() { return @rim.inside }
  @rim.outside + area_of(@rim.excess) / dish.mouth_width()
}

// The area that would bring either side to the other's level. Half of it can't make them swap over.
fn Mouth.evening_area(self, dish: Dish, survey: Survey, water: Water) -> F64 {
  (own, inside) = (Pool.dish(@dish), @pushing_level(dish))
  match @rim.flow() {
    :still => 0.0
    :inward => min(
      @room_up_to(min(@rim.outside, @rim.upper_lip), own, survey, water),
      -@room_up_to(max(inside, @rim.lower_lip), @around, survey, water),
    )
    :outward if @is_awash() => min(
      -@room_up_to(@rim.outside, own, survey, water),
      // A pool that's full to the brim has no room, but takes a little at a time and overflows.
      max(@room_up_to(inside, @around, survey, water), inside - @rim.outside),
    )
    :outward => -@room_up_to(@rim.lower_lip, own, survey, water)
  }
}

// The area that a pool lacks to stand at `level` by the lower lip. It's negative if it's higher.
fn Mouth.room_up_to(self, level: F64, pool: Pool, survey: Survey, water: Water) -> F64 {
  basin = survey.basin(pool)
  basin.room_under(basin.surface.through(vec(@lower_lip.x, level))) - area_of(water.held_by(pool))
}

// Spilled water starts just clear of the wall, so that it doesn't fall back in.
pub fn Mouth.spout(self, dish: Dish) -> Flight {
  over_the_wall = (@lower_lip - @upper_lip).unit() * max(dish.facing().y, 0.0)
  away = dish.facing() * 0.4 + over_the_wall * 1.1
  Flight {
    position: @lower_lip + away,
    velocity: dish.velocity_at(@lower_lip) + vec(away.x, min(away.y, 0.0)) * 24.0,
    spilled_from: @lower_lip.y,
  }
}
