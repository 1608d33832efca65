// A dish that hangs on another's rim has the end of that one's wall standing up in its hollow,
// which is called a partition. The dish has only one puddle, so it keeps that on one side of the
// partition, and its mouth is open only there.
import ./dish { Dish }
import ./numbering { new_number }
import ./polygon {
  Polygon, Surface, clip_under, contains, crossing, left_of, nearest_on_edge, wet_part,
}
import ./room { area_of }
import ./shapes { wall_radius }
import ./survey { Survey }
import ./vector { Vector }
import ./water { Water }

// The inner side of a partition is the one that faces its owner's hollow.
pub type Side = inner | outer

// The inner face of a wall, which rises through a dish's mouth at `foot` and ends at `top`.
pub data Partition {
  // The dish whose wall it is, and whether it's the end that's on the left when that's upright.
  owner: Int,
  is_left: Bool,
  foot: Vector,
  top: Vector,
  // Where the divided dish keeps its water. It's none while there's some on both sides.
  wet_side: Side? = none,
  is_slipping: Bool = false,
}

// For each dish, the partitions that divide it. `earlier` is the last survey of the same dishes.
pub fn find_partitions(
  dishes: [Dish],
  water: Water,
  hosts: [List<Int>],
  earlier: Survey,
) -> List<List<Partition>> {
  List.filled_by(dishes.size, index => {
    // Water stays on its side of a partition for as long as there's any of it.
    kept = earlier.partitions[index].filter(_ => water.in_dishes[index] > 0)
    partitions = partitions_in(index, dishes, hosts, kept)
    if partitions.is_empty() {
      return if kept is [partition] and partition.slipping_from(dishes[index]) is some(last) {
        [last]
      } else {
        []
      }
    }

    standing = partitions.filter(
      partition => not partition.is_overtopped(index, earlier)
        and not partition.is_in_pocket(index, dishes, earlier)
    )
    choose_sides(standing, index, dishes[index], area_of(water.in_dishes[index]), earlier)
  })
}

// A guest that only stands in a dish doesn't divide it, since the water passes in front.
fn partitions_in(
  index: Int,
  dishes: [Dish],
  hosts: [List<Int>],
  earlier: [Partition],
) -> List<Partition> {
  dish = dishes[index]
  var partitions = List<Partition>()
  for owner, other in dishes {
    is_hooked = hosts[index].has(owner) or (hosts[owner].has(index) and dish.has_lip_in(other))
    for is_left in [true, false] {
      wet_side = earlier.first_where(it => it.owner == owner and it.is_left == is_left)?.wet_side
      if not is_hooked and wet_side is none { continue }
      (foot, top) = rising_wall(dish, other, is_left) else continue
      partitions.push(Partition { owner, is_left, foot, top, wet_side })
    }
  }

  partitions
}

// Follows one end of another dish's wall back from a dish's hollow to its mouth.
fn rising_wall(dish: Dish, other: Dish, is_left: Bool) -> (Vector, Vector)? {
  wall = other.outline.cavity[..]
  (end, step) = if is_left { (0, 1) } else { (wall.size - 1, -1) }
  top = wall[end]
  if not contains(dish.outline.wall, top) { return none }
  for i in 1..wall.size {
    (from, to) = (wall[end + step * (i - 1)], wall[end + step * i])
    if dish.beyond_mouth(to) <= 0.0 { continue }
    foot = within_mouth(dish, crossing(from, dish.beyond_mouth(from), to, dish.beyond_mouth(to)))
    return if foot.y < top.y { (foot, top) } else { none }
  }

  none
}

// A partition can leave the mouth while it still holds water up. It then stays for one more tick,
// flat against the mouth, which presses that water out on its own side.
fn Partition.slipping_from(self, dish: Dish) -> Partition? {
  @slipping_at(within_mouth(dish, @top), dish)
}

fn Partition.slipping_at(self, foot: Vector, dish: Dish) -> Partition? {
  (left, right) = dish.lips()
  up_the_mouth = (if left.y < right.y { right - left } else { left - right }).unit()
  top = foot + up_the_mouth * 0.1 - dish.facing() * 1e-6
  last = Partition { ..self, foot, top, is_slipping: true }
  if not @is_slipping and @wet_side == last.side_of(foot + dish.facing()) { last } else { none }
}

// A lip can dig into the wall that it leans on, but it's still on its own side of that wall's foot.
fn within_mouth(dish: Dish, point: Vector) -> Vector {
  (left, right) = dish.lips()
  inset = (right - left).unit() * 0.05
  nearest_on_edge(left + inset, right - inset, point)
}

// A partition holds nothing back once the water outside is over it. One that has a wet side has to
// go a little deeper, or it would come and go at the surface.
fn Partition.is_overtopped(self, index: Int, survey: Survey) -> Bool {
  depth = @surface_outside(@top, index, survey).depth_of(@top)
  depth > if @wet_side is none { 0.0 } else { wall_radius }
}

// A partition that surfaces in a pocket of trapped air holds nothing back either, while the water
// outside is at a lip of its dish. Were it to divide the pocket, the jolt would duck it again, and
// the two dishes would rock for ever. But it does let down any water that the pocket holds up.
fn Partition.is_in_pocket(self, index: Int, dishes: [Dish], survey: Survey) -> Bool {
  if dishes[index].air is none or not survey.partitions[index].is_empty() { return false }
  (left, right) = dishes[@owner].lips()
  reach = @surface_outside(@top, index, survey).raised_by(wall_radius)
  [left, right].any(lip => reach.depth_of(lip) > 0.0)
    and reach.depth_of(@top) > survey.puddles[index].surface.depth_of(@top)
}

// The surface of the pool that's round both dishes, at a point on the partition.
fn Partition.surface_outside(self, point: Vector, index: Int, survey: Survey) -> Surface {
  beside = point + @toward(:outer) * wall_radius
  host = survey.hosts[index].first_where(it => it != @owner and survey.can_reach(it, beside))
  survey.puddles[host else return survey.sink.surface].surface
}

// Gives a wet side to each partition that has none, if it can.
fn choose_sides(
  partitions: [Partition],
  index: Int,
  dish: Dish,
  water: F64,
  earlier: Survey,
) -> List<Partition> {
  var chosen = List<Partition>()
  for partition in partitions.sorted_by(it => it.wet_side is none) {
    // A partition that stands in the dry side of another has no water to divide.
    if not is_on_wet_side(chosen, partition.foot) { continue }
    wet_side = partition.wet_side
      else partition.side_for(water, wet_hollow(copy dish.outline.cavity, chosen), index, earlier)
    chosen.push(Partition { ..partition, wet_side })
  }

  chosen
}

// The side that a dish's water lay on, or else the one that's dipped. There's none until the water
// fits there, under the top of the partition. A dry dish that isn't dipped uses its lower side.
fn Partition.side_for(self, water: F64, hollow: [Vector], index: Int, earlier: Survey) -> Side? {
  if water == 0.0 {
    return @dipped_side(hollow, index, earlier) else @side_of(try hollow.min_by(corner => corner.y))
  }

  side = @side_of_puddle(index, earlier) else try @dipped_side(hollow, index, earlier)
  brim = Surface { pivot: @top }
  taken = earlier.puddles[index].guests.sum(guest => @area_on(side, guest.hull, brim))
  if water + taken <= @area_on(side, hollow, brim) { side } else { none }
}

fn Partition.side_of_puddle(self, index: Int, survey: Survey) -> Side? {
  // A host's water is all outside its guest.
  if survey.hosts[@owner].has(index) { return :outer }
  wet = clip_under(survey.puddles[index].outline, survey.puddles[index].surface)
  side = @side_of(try wet.first())
  if wet.all(corner => @side_of(corner) == side) { side } else { none }
}

// The side that dips into its pool. If both do, it's the one whose pool is higher.
fn Partition.dipped_side(self, hollow: [Vector], index: Int, survey: Survey) -> Side? {
  (inner, outer) = (survey.puddles[@owner].surface, @surface_outside(@foot, index, survey))
  is_inner_wet = @area_on(:inner, hollow, inner) > 0.0 and not survey.hosts[@owner].has(index)
  if @area_on(:outer, hollow, outer) == 0.0 {
    return if is_inner_wet { :inner } else { none }
  }

  if is_inner_wet and inner.depth_of(@top) > outer.depth_of(@top) { :inner } else { :outer }
}

// The direction that leads straight from the partition into one side.
pub fn Partition.toward(self, side: Side) -> Vector {
  left = (@top - @foot).unit().left()
  if @is_left == (side == :outer) { left } else { -left }
}

pub fn Partition.side_of(self, point: Vector) -> Side {
  if (point - @foot).dot(@toward(:inner)) > 0.0 { :inner } else { :outer }
}

// A partition counts as straight, and as going on to the far end of the hollow.
fn Partition.part_on(self, side: Side, polygon: [Vector]) -> Polygon {
  left_of(polygon, @foot, @foot - @toward(side).left())
}

fn Partition.area_on(self, side: Side, polygon: [Vector], under: Surface) -> F64 {
  wet_part(@part_on(side, polygon), under).area
}

pub fn is_on_wet_side(partitions: [Partition], point: Vector) -> Bool {
  partitions.all(it => it.wet_side is none or it.wet_side == it.side_of(point))
}

// The part of a hollow, or of anything in it, that its water can reach.
pub fn wet_hollow(take polygon: Polygon, partitions: [Partition]) -> Polygon {
  for partition in partitions {
    polygon = partition.part_on(partition.wet_side else continue, polygon)
  }

  polygon
}

// What's left when a dish is put away, and the later ones get new numbers.
pub fn partitions_without(
  take partitions: List<List<Partition>>,
  gone: Int,
) -> List<List<Partition>> {
  partitions.remove(gone)
  partitions.map(group => {
    group.filter_map(it => Partition { ..it, owner: try new_number(it.owner, gone) })
  })
}

// A partition's ends can be found again, unless it has just slipped out of the mouth of `dish`.
pub data SavedPartition {
  dish: Int,
  owner: Int,
  is_left: Bool,
  wet_side: Side?,
  slipped_at: Vector?,
}

pub fn saved_partitions(partitions: [List<Partition>]) -> List<SavedPartition> {
  var saved = List<SavedPartition>()
  for dish, group in partitions {
    for Partition { owner, is_left, foot, wet_side, is_slipping, .. } in group {
      slipped_at: Vector? = if is_slipping { foot } else { none }
      saved.push(SavedPartition { dish, owner, is_left, wet_side, slipped_at })
    }
  }

  saved
}

// There are none if a partition that was saved isn't there, was saved twice, or is on another's dry
// side.
pub fn restored_partitions(saved: [SavedPartition], dishes: [Dish]) -> List<List<Partition>>? {
  var partitions = List.filled(dishes.size, List<Partition>())
  for entry in saved {
    partition = try entry.restored(try dishes.get(entry.dish), try dishes.get(entry.owner))
    edit others = partitions[entry.dish]
    clashes = others.any(it => {
      it.is_slipping
        or partition.is_slipping
        or (it.owner, it.is_left) == (entry.owner, entry.is_left)
    })

    if clashes or entry.owner == entry.dish or not is_on_wet_side(others, partition.foot) {
      return none
    }

    others.push(partition)
  }

  partitions
}

fn SavedPartition.restored(self, dish: Dish, other: Dish) -> Partition? {
  (foot, top) = if @slipped_at is some(at) {
    (at, at)
  } else {
    try rising_wall(dish, other, @is_left)
  }

  partition = Partition { owner: @owner, is_left: @is_left, foot, top, wet_side: @wet_side }
  if @slipped_at is none { return partition }
  is_in_mouth = (within_mouth(dish, foot) - foot).length() < 1e-6 and dish.is_near(other, 5.0)
  if is_in_mouth { partition.slipping_at(foot, dish) } else { none }
}
