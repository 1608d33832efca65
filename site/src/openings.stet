// The stretch of a dish's mouth that its water passes through, and the pool that's beyond it.
import ./partitions { Partition }
import ./polygon { cuts_along }
import ./survey { Survey }
import ./vector { Vector }
import ./water { Pool }

// A gap between two pools is open air if it's taller than this. A full host's level comes and goes
// by less.
const tallest_bubble = 1.0

// An opening stops this far short of a partition, so that it's all on one side.
const clearance = 0.01

pub data Opening {
  bottom: Vector,
  top: Vector,
  // If it starts at a partition and not at a lip, the step from there to where a spill is clear of
  // both.
  down_the_partition: Vector? = none,
}

// It's the whole mouth, unless partitions divide that. Then it's the stretch that the dish's water
// is at, and if there are several, the lowest that it can run out of.
pub fn Opening.new(dish: Int, lower_lip: Vector, upper_lip: Vector, survey: Survey) -> Opening {
  whole = Opening { bottom: lower_lip, top: upper_lip }
  if survey.partitions[dish].is_empty() { return whole }
  stretches = whole.wet_stretches(survey.partitions[dish])
  stretches.first_where(it => it.can_drain(dish, survey)) else stretches[0]
}

// The stretches between some partitions that are on the dry side of none, from the bottom up.
fn Opening.wet_stretches(self, partitions: [Partition]) -> List<Opening> {
  along = (@top - @bottom).unit()
  var stretches = List<Opening>(), rest = self
  for partition in partitions.sorted_by(it => it.foot.dot(along)) {
    stretches.push(Opening { ..rest, top: partition.foot - along * clearance })
    above = partition.side_of(partition.foot + along)
    if partition.wet_side is some(side) {
      if side != above { return stretches }
      stretches.clear()
    }

    rest.bottom = partition.foot + along * clearance
    rest.down_the_partition =
      partition.toward(above) * 0.85 + (partition.foot - partition.top).unit() * 0.4
  }

  stretches + [rest]
}

fn Opening.can_drain(self, dish: Int, survey: Survey) -> Bool {
  beyond = survey.basin(@pool_around(dish, survey))
  depth = survey.puddles[dish].surface.depth_of(@bottom)
  beyond.heaped == 0.0 and depth > max(beyond.surface.depth_of(@bottom), 0.0)
}

// A mouth may be partly in another dish, so it opens on the highest water that touches it. Water
// that hangs over a stretch of open air doesn't count.
pub fn Opening.pool_around(self, dish: Int, survey: Survey) -> Pool {
  claim survey.may_open_on(dish, result)

  var around = pool_beyond(dish, @bottom, survey), wet_up_to = @bottom.y
  if survey.hosts[dish].is_empty() { return around }

  // Between one cut and the next, the mouth is in a single pool.
  var cuts: List<F64> = [0.0, 1.0]
  for host in survey.hosts[dish] {
    cuts.append(cuts_along(survey.puddles[host].outline, @bottom, @top))
    for partition in survey.partitions[host] {
      cuts.append(cuts_along(survey.puddles[partition.owner].outline, @bottom, @top))
    }
  }

  cuts.sort()
  points = cuts.map(cut => @bottom + (@top - @bottom) * cut)
  for i in 1..points.size {
    invariant survey.may_open_on(dish, around)

    (bottom, top) = (points[i - 1], points[i])
    if bottom.y > wet_up_to + tallest_bubble { break }
    pool = pool_beyond(dish, (bottom + top) / 2.0, survey)
    depth = survey.basin(pool).surface.depth_of(bottom)
    if depth <= 0.0 { continue }
    around = pool
    wet_up_to = min(bottom.y + depth, top.y)
  }

  around
}

// On the inner side of a partition there's only its owner, and those whose water is in it.
fn pool_beyond(dish: Int, point: Vector, survey: Survey) -> Pool {
  claim survey.may_open_on(dish, result)

  // As a partition slips out, a mouth that's outside it can be a hair inside its owner's hollow.
  host = survey.hosts[dish].first_where(
    it => survey.is_beside(it, dish, point) and survey.wet_side(dish, it) != :outer
  )
  var pool = if host is some(index) { Pool.dish(index) } else { Pool.sink }
  for partition in survey.partitions[dish] {
    invariant survey.may_open_on(dish, pool)

    if survey.wet_side(dish, partition.owner) == :outer { continue }
    is_in_owner = pool is :dish(other)
      and survey.hosts[other].has(partition.owner)
      and survey.wet_side(other, partition.owner) != :outer
    if partition.side_of(point) == :inner and not is_in_owner { pool = :dish(partition.owner) }
  }

  pool
}

// The pool that takes a dish's excess. It's the one that its mouth opens on, unless that one would
// only hand the excess back.
pub fn Opening.outlet(self, dish: Int, survey: Survey) -> Pool {
  claim survey.may_open_on(dish, result)

  below = pool_beyond(dish, @bottom, survey)
  is_in_air = survey.basin(below).surface.depth_of(@bottom) < 0.0
  pool = if is_in_air { below } else { @pool_around(dish, survey) }

  // In a pile, each of a ring of dishes can be in the next, and all of them full.
  :dish(host) = pool else return :sink
  if survey.puddles[host].heaped > 0.0 and survey.is_within(host, dish) { :sink } else { pool }
}
