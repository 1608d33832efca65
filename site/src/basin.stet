// The space that a pool fills, and how high its water stands there.
import ./chinks { Chink, find_chinks }
import ./partitions { Partition, wet_hollow }
import ./polygon { Polygon, Surface, wet_part }
import ./room { ceiling }
import ./vector { vec }

// The part of a dish's hull that lies in one basin.
pub data Guest { dish: Int, hull: Polygon }

pub data Basin {
  outline: Polygon,
  guests: List<Guest>,
  surface: Surface,
  // How far the surface is above the top of the basin, if there's more water than room.
  heaped: F64 = 0.0,
  chinks: List<Chink> = [],
}

// Finds the surface at which `water`, an area, just fits round the guests. `can_choke` says whether
// they might span the basin. If partitions divide it, all but their wet side is left out.
pub fn Basin.new(
  take outline: Polygon,
  take guests: List<Guest>,
  water: F64,
  slope: F64,
  can_choke: Bool = false,
  partitions: [Partition] = [],
) -> Basin {
  (first, last) = (outline[0], outline[outline.size - 1])
  middle = Surface { pivot: vec((first.x + last.x) / 2.0, 0.0), slope }
  if not partitions.is_empty() {
    outline = wet_hollow(outline, partitions)
    for edit guest in guests { guest.hull = wet_hollow(guest.hull, partitions) }
    guests.retain(guest => not guest.hull.is_empty())
  }

  heights = outline.map(corner => -middle.depth_of(corner))
  (bottom, top) = (heights.min() else 0.0, heights.max() else 0.0)

  var basin = Basin { outline, guests, surface: middle.raised_by(bottom) }
  if water == 0.0 { return basin }
  if can_choke {
    basin.chinks = find_chinks(basin.outline, basin.guests, middle)
  }

  capacity = basin.room_under(middle.raised_by(top))
  if water >= capacity {
    basin.heaped = (water - capacity) / (last - first).length()
    basin.surface = middle.raised_by(top + basin.heaped)
  } else {
    basin.surface = middle.raised_by(bottom + (top - bottom) * water / capacity)
    basin.settle(water, bottom, top)
  }

  basin
}

// Newton's method, which falls back on halving when a step would leave the range that's left.
fn Basin.settle(edit self, water: F64, bottom: F64, top: F64) {
  var low = bottom, high = top
  for _ in 0..40 {
    height = @surface.pivot.y
    (room, width) = @measure(@surface)
    if (room - water).abs() < 1e-6 { return }
    if room < water { low = height } else { high = height }
    guess = height + (water - room) / max(width, 1e-6)
    @surface.pivot.y = if low < guess < high { guess } else { (low + high) / 2.0 }
  }
}

// The area that's left above its water.
pub fn Basin.free_room(self) -> F64 {
  @room_under(@surface.raised_by(ceiling)) - @room_under(@surface)
}

// The area that water could fill under a surface.
pub fn Basin.room_under(self, surface: Surface) -> F64 { @measure(surface).0 }

// That area, and the width of the open water on top of it.
fn Basin.measure(self, surface: Surface) -> (F64, F64) {
  whole = wet_part(@outline, surface)
  var room = whole.area, width = whole.waterline
  for guest in @guests {
    displaced = wet_part(guest.hull, surface)
    room -= displaced.area
    width -= displaced.waterline
  }

  for chink in @chinks {
    (area, across) = chink.measure(surface.height_at(@surface.pivot.x))
    room += area
    width += across
  }

  (room, width)
}

const tub: Polygon = [vec(0.0, 10.0), vec(0.0, 0.0), vec(10.0, 0.0), vec(10.0, 10.0)]
const brick: Polygon = [vec(1.0, 3.0), vec(1.0, 1.0), vec(6.0, 1.0), vec(6.0, 3.0)]

test "a guest raises the level by as much of it as is under water" {
  guests: List<Guest> = [Guest { dish: 0, hull: brick }]
  expect Basin(tub, guests, 5.0, 0.0).surface.pivot.y.is_near(0.5, 1e-6)
  expect Basin(tub, guests, 15.0, 0.0).surface.pivot.y.is_near(2.0, 1e-6)
  expect Basin(tub, guests, 50.0, 0.0).surface.pivot.y.is_near(6.0, 1e-6)
}

test "sloshing water is as much higher at one end as it's lower at the other" {
  surface = Basin(tub, [], 50.0, 0.2).surface
  expect surface.height_at(0.0).is_near(4.0, 1e-6) and surface.height_at(10.0).is_near(6.0, 1e-6)
}

test "water that doesn't fit is heaped over the mouth" {
  expect Basin(tub, [], 105.0, 0.0).heaped == 0.5 and Basin(tub, [], 99.0, 0.0).heaped == 0.0
}
