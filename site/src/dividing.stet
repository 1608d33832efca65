// Finds the partitions that divide each dish, after every tick.
import ./dish { Dish }
import ./partitions { Partition, foot_near }
import ./polygon { contains, crossing }
import ./room { area_of }
import ./shapes { wall_radius }
import ./slipping { slipping_out }
import ./survey { Survey }
import ./vector { Vector }
import ./water { Water }
import ./wet_sides { choose_sides, surface_outside }

// For each dish, the partitions that divide it. `earlier` is the last survey of the same dishes.
pub fn find_partitions(
  dishes: [Dish],
  water: Water,
  hosts: [List<Int>],
  earlier: Survey,
) -> List<List<Partition>> {
  List.filled_by(dishes.size, index => {
    // Water stays on its side of a partition for as long as there's any of it.
    kept = earlier.partitions[index].filter(_ => water.in_dishes[index] > 0)
    found = partitions_in(index, dishes, hosts, kept)
    if found.is_empty() { return slipping_out(kept, dishes[index]) }
    standing = found.filter(it => {
      not is_overtopped(it, index, earlier) and not is_in_pocket(it, index, dishes, earlier)
    })

    choose_sides(standing, index, dishes[index], area_of(water.in_dishes[index]), earlier)
  })
}

// A guest that only stands in a dish doesn't divide it, since the water passes in front.
fn partitions_in(
  index: Int,
  dishes: [Dish],
  hosts: [List<Int>],
  earlier: [Partition],
) -> List<Partition> {
  dish = dishes[index]
  var partitions = List<Partition>()
  for owner, other in dishes {
    is_hooked = hosts[index].has(owner) or (hosts[owner].has(index) and dish.has_lip_in(other))
    for is_left in [true, false] {
      wet_side = earlier.first_where(it => it.owner == owner and it.is_left == is_left)?.wet_side
      if not is_hooked and wet_side is none { continue }
      (foot, top) = rising_wall(dish, other, is_left) else continue
      partitions.push(Partition { owner, is_left, foot, top, wet_side })
    }
  }

  partitions
}

// Follows one end of another dish's wall back from a dish's hollow to its mouth, and returns the
// foot and the top of the partition that it makes.
pub fn rising_wall(dish: Dish, other: Dish, is_left: Bool) -> (Vector, Vector)? {
  wall = other.outline.cavity[..]
  (end, step) = if is_left { (0, 1) } else { (wall.size - 1, -1) }
  top = wall[end]
  if not contains(dish.outline.wall, top) { return none }
  for i in 1..wall.size {
    (from, to) = (wall[end + step * (i - 1)], wall[end + step * i])
    if dish.beyond_mouth(to) <= 0.0 { continue }
    foot = foot_near(crossing(from, dish.beyond_mouth(from), to, dish.beyond_mouth(to)), dish)
    return if foot.y < top.y { (foot, top) } else { none }
  }

  none
}

// A partition holds nothing back once the water outside is over it. One that has a wet side has to
// go a little deeper, or it would come and go at the surface.
fn is_overtopped(partition: Partition, index: Int, survey: Survey) -> Bool {
  depth = surface_outside(partition, partition.top, index, survey).depth_of(partition.top)
  depth > if partition.wet_side is none { 0.0 } else { wall_radius }
}

// A partition that surfaces in a pocket of trapped air holds nothing back either, while the water
// outside is at a lip of its owner. Were it to divide the pocket, the jolt would duck it again, and
// the two dishes would rock for ever. But it does let down any water that the pocket holds up.
fn is_in_pocket(partition: Partition, index: Int, dishes: [Dish], survey: Survey) -> Bool {
  if dishes[index].air is none or not survey.partitions[index].is_empty() { return false }
  (left, right) = dishes[partition.owner].lips()
  reach = surface_outside(partition, partition.top, index, survey).raised_by(wall_radius)
  [left, right].any(lip => reach.depth_of(lip) > 0.0)
    and reach.depth_of(partition.top) > survey.puddles[index].surface.depth_of(partition.top)
}
