// A partition can leave a dish's mouth while it still holds water up. If it simply went, that water
// would spread across the hollow, and so get past the wall. So it stays for one more tick, flat
// against the mouth, which presses the water out on its own side.
import ./dish { Dish }
import ./partitions { Partition, Side, foot_near }
import ./vector { Vector }

// A slipping partition runs up the mouth for this many centimeters. Only its direction counts,
// since a partition cuts the whole hollow, so any short length would do.
const stub_length = 0.1

// Over that length it leans this far into the hollow. That leaves the wet side a sliver of the
// hollow, and the stretch of the mouth above the foot for its water to leave by.
const stub_lean = 1e-6

// What's left of the partitions that a dish had, once no wall rises into it.
pub fn slipping_out(had: [Partition], dish: Dish) -> List<Partition> {
  [last] = had else return []
  if last.is_slipping { return [] }
  foot = foot_near(last.top, dish)
  [slipping_at(foot, dish, last.owner, last.is_left, last.wet_side) else return []]
}

// It's none unless the wet side is the one that it shuts, since there's then no water to press out.
pub fn slipping_at(
  foot: Vector,
  dish: Dish,
  owner: Int,
  is_left: Bool,
  wet_side: Side?,
) -> Partition? {
  (left, right) = dish.lips()
  up_the_mouth = (if left.y < right.y { right - left } else { left - right }).unit()
  top = foot + up_the_mouth * stub_length - dish.facing() * stub_lean
  stub = Partition { owner, is_left, foot, top, wet_side, is_slipping: true }
  if wet_side == stub.side_of(foot + dish.facing()) { stub } else { none }
}
