// Saves the partitions of a sink, and finds them again as it's opened.
import ./dish { Dish }
import ./dividing { rising_wall }
import ./partitions { Partition, Side, foot_near, is_on_wet_side }
import ./slipping { slipping_at }
import ./vector { Vector }

// A slipping partition's foot is in the mouth, but for this much rounding, in centimeters.
const foot_error = 1e-6

// It was in the dish a tick ago, so its owner can't be further off than this.
const furthest_slip = 5.0

// A partition's ends can be found again, unless it has just slipped out of the mouth of `dish`.
pub data SavedPartition {
  dish: Int,
  owner: Int,
  is_left: Bool,
  wet_side: Side?,
  slipped_at: Vector?,
}

pub fn save_partitions(partitions: [List<Partition>]) -> List<SavedPartition> {
  var saved = List<SavedPartition>()
  for dish, group in partitions {
    for Partition { owner, is_left, foot, wet_side, is_slipping, .. } in group {
      slipped_at: Vector? = if is_slipping { foot } else { none }
      saved.push(SavedPartition { dish, owner, is_left, wet_side, slipped_at })
    }
  }

  saved
}

// There are none if a partition that was saved isn't there, was saved twice, or is on another's dry
// side.
pub fn restored_partitions(saved: [SavedPartition], dishes: [Dish]) -> List<List<Partition>>? {
  var partitions = List.filled(dishes.size, List<Partition>())
  for entry in saved {
    partition = try entry.restored(try dishes.get(entry.dish), try dishes.get(entry.owner))
    edit others = partitions[entry.dish]
    clashes = others.any(it => {
      it.is_slipping
        or partition.is_slipping
        or (it.owner, it.is_left) == (entry.owner, entry.is_left)
    })

    if clashes or entry.owner == entry.dish or not is_on_wet_side(others, partition.foot) {
      return none
    }

    others.push(partition)
  }

  partitions
}

fn SavedPartition.restored(self, dish: Dish, other: Dish) -> Partition? {
  if @slipped_at is some(foot) { return @restored_slip(foot, dish, other) }
  (foot, top) = try rising_wall(dish, other, @is_left)
  Partition { owner: @owner, is_left: @is_left, foot, top, wet_side: @wet_side }
}

fn SavedPartition.restored_slip(self, foot: Vector, dish: Dish, other: Dish) -> Partition? {
  is_in_mouth = (foot_near(foot, dish) - foot).length() < foot_error
  if not is_in_mouth or not dish.is_near(other, furthest_slip) { return none }
  slipping_at(foot, dish, @owner, @is_left, @wet_side)
}
