// A dish that hangs on another's rim has the end of that one's wall standing up in its hollow,
// which is called a partition. The dish has only one puddle, so it keeps that on one side of the
// partition, and its mouth is open only there.
//
// This file has what a partition is, and how it cuts a hollow. dividing.stet finds them.
import ./dish { Dish }
import ./numbering { new_number }
import ./polygon { Polygon, Surface, left_of, nearest_on_edge, wet_part }
import ./vector { Vector }

// The inner side of a partition is the one that faces its owner's hollow.
pub type Side = inner | outer

// The inner face of a wall, which rises through a dish's mouth at `foot` and ends at `top`.
pub data Partition {
  // The dish whose wall it is, and whether it's the end that's on the left when that's upright.
  owner: Int,
  is_left: Bool,
  foot: Vector,
  top: Vector,
  // Where the divided dish keeps its water. It's none while there's some on both sides.
  wet_side: Side? = none,
  // Whether it has just left the mouth, as slipping.stet explains.
  is_slipping: Bool = false,
}

// Where a partition that meets a dish's mouth near `point` has its foot. A lip can dig into the
// wall that it leans on, but it's still on its own side of that foot.
pub fn foot_near(point: Vector, dish: Dish) -> Vector {
  (left, right) = dish.lips()
  inset = (right - left).unit() * 0.05
  nearest_on_edge(left + inset, right - inset, point)
}

// The direction that leads straight from the partition into one side.
pub fn Partition.toward(self, side: Side) -> Vector {
  left = (@top - @foot).unit().left()
  if @is_left == (side == :outer) { left } else { -left }
}

pub fn Partition.side_of(self, point: Vector) -> Side {
  if (point - @foot).dot(@toward(:inner)) > 0.0 { :inner } else { :outer }
}

// A partition counts as straight, and as going on to the far end of the hollow.
fn Partition.part_on(self, side: Side, polygon: [Vector]) -> Polygon {
  left_of(polygon, @foot, @foot - @toward(side).left())
}

pub fn Partition.area_on(self, side: Side, polygon: [Vector], under: Surface) -> F64 {
  wet_part(@part_on(side, polygon), under).area
}

pub fn is_on_wet_side(partitions: [Partition], point: Vector) -> Bool {
  partitions.all(it => it.wet_side is none or it.wet_side == it.side_of(point))
}

// The part of a hollow, or of anything in it, that its water can reach.
pub fn wet_hollow(take polygon: Polygon, partitions: [Partition]) -> Polygon {
  for partition in partitions {
    polygon = partition.part_on(partition.wet_side else continue, polygon)
  }

  polygon
}

// What's left when a dish is put away, and the later ones get new numbers.
pub fn partitions_without(
  take partitions: List<List<Partition>>,
  gone: Int,
) -> List<List<Partition>> {
  partitions.remove(gone)
  partitions.map(group => {
    group.filter_map(it => Partition { ..it, owner: try new_number(it.owner, gone) })
  })
}
