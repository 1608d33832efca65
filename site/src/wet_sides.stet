// Chooses the side of each partition that a divided dish keeps its water on.
import ./dish { Dish }
import ./partitions { Partition, Side, is_on_wet_side, wet_hollow }
import ./polygon { Surface, clip_under }
import ./shapes { wall_radius }
import ./survey { Survey }
import ./vector { Vector }

// Gives a wet side to each partition that has none, if it can.
pub fn choose_sides(
  partitions: [Partition],
  index: Int,
  dish: Dish,
  water: F64,
  earlier: Survey,
) -> List<Partition> {
  var chosen = List<Partition>()
  for partition in partitions.sorted_by(it => it.wet_side is none) {
    // A partition that stands in the dry side of another has no water to divide.
    if not is_on_wet_side(chosen, partition.foot) { continue }
    wet_side = partition.wet_side
      else side_for(partition, water, wet_hollow(copy dish.outline.cavity, chosen), index, earlier)
    chosen.push(Partition { ..partition, wet_side })
  }

  chosen
}

// The side that a dish's water lay on, or else the one that's dipped. There's none until the water
// fits there, under the top of the partition. A dry dish that isn't dipped uses its lower side.
fn side_for(
  partition: Partition,
  water: F64,
  hollow: [Vector],
  index: Int,
  earlier: Survey,
) -> Side? {
  if water == 0.0 {
    return dipped_side(partition, hollow, index, earlier)
      else partition.side_of(try hollow.min_by(corner => corner.y))
  }

  side = side_of_puddle(partition, index, earlier)
    else try dipped_side(partition, hollow, index, earlier)
  brim = Surface { pivot: partition.top }
  taken = earlier.puddles[index].guests.sum(guest => partition.area_on(side, guest.hull, brim))
  if water + taken <= partition.area_on(side, hollow, brim) { side } else { none }
}

fn side_of_puddle(partition: Partition, index: Int, survey: Survey) -> Side? {
  // A host's water is all outside its guest.
  if survey.hosts[partition.owner].has(index) { return :outer }
  wet = clip_under(survey.puddles[index].outline, survey.puddles[index].surface)
  side = partition.side_of(try wet.first())
  if wet.all(corner => partition.side_of(corner) == side) { side } else { none }
}

// The side that dips into its pool. If both do, it's the one whose pool is higher.
fn dipped_side(partition: Partition, hollow: [Vector], index: Int, survey: Survey) -> Side? {
  Partition { owner, foot, top, .. } = partition
  (inner, outer) = (survey.puddles[owner].surface, surface_outside(partition, foot, index, survey))
  is_inner_wet =
    partition.area_on(:inner, hollow, inner) > 0.0 and not survey.hosts[owner].has(index)
  if partition.area_on(:outer, hollow, outer) == 0.0 {
    return if is_inner_wet { :inner } else { none }
  }

  if is_inner_wet and inner.depth_of(top) > outer.depth_of(top) { :inner } else { :outer }
}

// The surface of the pool that's round both dishes, at a point on the partition.
pub fn surface_outside(partition: Partition, point: Vector, index: Int, survey: Survey) -> Surface {
  beside = point + partition.toward(:outer) * wall_radius
  host =
    survey.hosts[index].first_where(it => it != partition.owner and survey.can_reach(it, beside))
  survey.puddles[host else return survey.sink.surface].surface
}
