// Measures the mouth of a dish, and works out how fast water passes through. Whether it may, and
// which way, is decided in rim.stet.
import ./crossing { is_true_rim }
import ./dish { Dish }
import ./openings { Opening }
import ./polygon { contains }
import ./rim { Flow, Rim }
import ./room { amount_of, area_of, gravity, tick }
import ./survey { Survey }
import ./vector { Vector, vec }
import ./water { Flight, Pool, Water }

pub data Mouth {
  dish: Int,
  around: Pool,
  rim: Rim,
  lower_lip: Vector,
  upper_lip: Vector,
  opening: Opening,
}

pub fn Mouth.new(index: Int, dish: Dish, survey: Survey) -> Mouth {
  claim result.dish == index and is_true_rim(result.rim, survey, index, dish, result.around)

  // Water that's kept outside a partition has no way into that partition's owner.
  claim if result.around is :dish(other) { survey.wet_side(index, other) != :outer }

  puddle = survey.puddles[index]
  (left, right) = dish.lips()
  lean = puddle.surface.depth_of(left) - puddle.surface.depth_of(right)
  (lower_lip, upper_lip) = if lean >= 0.0 { (left, right) } else { (right, left) }

  excess = if puddle.heaped > 0.0 { amount_of(puddle.heaped * dish.mouth_width()) } else { 0 }
  opening = Opening(index, lower_lip, upper_lip, survey)
  around = if excess > 0 {
    opening.outlet(index, survey)
  } else {
    opening.pool_around(index, survey)
  }

  // Both levels are read at the lower lip, and the upper one's height allows for any slosh.
  rim = Rim {
    lower_lip: lower_lip.y,
    upper_lip: vent_height(lower_lip.y + lean.abs(), index, survey),
    inside: puddle.surface.height_at(lower_lip.x),
    outside: survey.basin(around).surface.height_at(lower_lip.x),
    excess,
    shortfall: if dish.air is some(air) { amount_of(puddle.free_room() - air) } else { 0 },
    is_astride: survey.partitions[index].any(it => it.wet_side is none),
  }

  var mouth = Mouth { dish: index, around, rim, lower_lip, upper_lip, opening }
  mouth.rim.is_blocked = rim.outside < rim.lower_lip < rim.inside and mouth.is_choked(dish, survey)
  mouth
}

// Air passes the upper lip. It also comes over any partition that divides the hollow, right up to
// the top of the basin.
fn vent_height(upper_lip: F64, index: Int, survey: Survey) -> F64 {
  if survey.partitions[index].is_empty() { return upper_lip }
  var height = upper_lip
  for corner in survey.puddles[index].outline { height = max(height, corner.y) }
  height
}

// Whether another dish's wall or water lies across the lower lip, and would turn a stream back.
fn Mouth.is_choked(self, dish: Dish, survey: Survey) -> Bool {
  spout = @spout(dish).position
  basin = survey.basin(survey.pool_at(spout))
  basin.surface.depth_of(@opening.bottom) > 0.0
    or basin.guests.any(it => it.dish != @dish and contains(it.hull, spout))
}

pub fn Mouth.is_awash(self) -> Bool { @rim.outside > @rim.lower_lip }
pub fn Mouth.is_under_water(self) -> Bool { @rim.outside > @rim.upper_lip }

// Lets a tick's worth of water through.
pub fn Mouth.pass_water(self, dish: Dish, survey: Survey, edit water: Water) {
  claim water.in_dishes.size == old water.in_dishes.size
  claim water.from_tap == old water.from_tap and water.drained == old water.drained
  claim every index, amount in water.in_dishes {
    if amount != old water.in_dishes[index] {
      is_gain = amount > old water.in_dishes[index]
      (index == @dish and @rim.flow() == if is_gain { Flow.inward } else { Flow.outward })
        or (@around == :dish(index)
          and @rim.flow() == if is_gain { Flow.outward } else { Flow.inward })
    }
  }

  evening = @evening_area(dish, survey, water)

  // A partition that's slipping out has only this tick in which to press the water out on its own
  // side.
  is_last_chance = survey.partitions[@dish].any(it => it.is_slipping)
  wanted = if is_last_chance { evening } else { min(@flow_rate(dish) * tick, 0.5 * evening) }
  water.cross_rim(@dish, @around, @rim, amount_of(wanted), @spout(dish))
}

// The area that passes in a second, as over a weir. A mouth that faces down is open all across.
fn Mouth.flow_rate(self, dish: Dish) -> F64 {
  inside = @pushing_level(dish)
  (high, low) = (max(inside, @rim.outside), min(inside, @rim.outside))
  head = max(high - max(low, @rim.lower_lip), 0.0)
  depth = (high - @rim.lower_lip).clamp(0.0, dish.mouth_width())
  gap = 0.3 + depth + 0.3 * dish.mouth_width() * max(-dish.facing().y, 0.0)
  0.5 * gap * (2.0 * gravity * head).sqrt()
}

// The level that drives water out of a dish. It's the dish's own, unless its excess is heaped on
// the pool above.
fn Mouth.pushing_level(self, dish: Dish) -> F64 {
  if not @rim.is_squeezed() { return @rim.inside }
  @rim.outside + area_of(@rim.excess) / dish.mouth_width()
}

// The area that would bring either side to the other's level. Half of it can't make them swap over.
fn Mouth.evening_area(self, dish: Dish, survey: Survey, water: Water) -> F64 {
  if @is_uphill_at_partition(survey) { return 0.0 }
  (own, inside) = (Pool.dish(@dish), @pushing_level(dish))
  match @rim.flow() {
    :still => 0.0
    :inward => min(
      @room_inside(survey, water),
      -@room_up_to(max(inside, @rim.lower_lip), @around, survey, water),
    )
    :outward if @is_awash() =>
      min(-@room_up_to(@rim.outside, own, survey, water), @room_outside(inside, survey, water))
    :outward => -@room_up_to(@rim.lower_lip, own, survey, water)
  }
}

// Water that has to push air out stops at the upper lip, but a shortfall is made up beyond that.
fn Mouth.room_inside(self, survey: Survey, water: Water) -> F64 {
  own = Pool.dish(@dish)
  room = @room_up_to(min(@rim.outside, @rim.upper_lip), own, survey, water)
  if @rim.shortfall == 0 { return room }
  max(room, min(area_of(@rim.shortfall), @room_up_to(@rim.outside, own, survey, water)))
}

// An opening that starts at a partition is far from the lower lip, so a slosh can reverse the
// levels there.
fn Mouth.is_uphill_at_partition(self, survey: Survey) -> Bool {
  if @opening.down_the_partition is none or @rim.is_squeezed() { return false }
  inside = survey.puddles[@dish].surface.depth_of(@opening.bottom)
  outside = survey.basin(@around).surface.depth_of(@opening.bottom)
  if @rim.flow() == :inward { outside <= max(inside, 0.0) } else { inside <= outside }
}

// A pool that's full to the brim has no room, but takes a little at a time and overflows. That
// little is too much for the narrow pool that's left beside a hung dish, whose level it would jolt.
fn Mouth.room_outside(self, level: F64, survey: Survey, water: Water) -> F64 {
  room = @room_up_to(level, @around, survey, water)
  is_hung = not survey.partitions[@dish].is_empty()
  if is_hung and survey.basin(@around).outline.any(corner => corner.y > level) { return room }
  max(room, level - @rim.outside)
}

// The area that a pool lacks to stand at `level` by the lower lip. It's negative if it's higher.
fn Mouth.room_up_to(self, level: F64, pool: Pool, survey: Survey, water: Water) -> F64 {
  basin = survey.basin(pool)
  basin.room_under(basin.surface.through(vec(@lower_lip.x, level))) - area_of(water.held_by(pool))
}

// Spilled water starts just clear of the wall, so that it doesn't fall back in.
pub fn Mouth.spout(self, dish: Dish) -> Flight {
  over_the_wall = (@lower_lip - @upper_lip).unit() * max(dish.facing().y, 0.0)
  away = @opening.down_the_partition else (dish.facing() * 0.4 + over_the_wall * 1.1)
  Flight {
    position: @opening.bottom + away,
    velocity: dish.velocity_at(@opening.bottom) + vec(away.x, min(away.y, 0.0)) * 24.0,
    spilled_from: @opening.bottom.y,
  }
}
