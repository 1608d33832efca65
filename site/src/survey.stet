// Where everything stands at one instant: which dishes are in which, and how high each pool is.
//
// Each dish's hull is cut along the cavities of the dishes that it's in, and each piece becomes a
// guest of the innermost pool round it. So a cup in a pot displaces the pot's water, and not the
// sink's, and nothing jumps when it's halfway out.
import ./basin { Basin, Guest }
import ./dish { Dish }
import ./numbering { new_number }
import ./partitions { Partition, Side }
import ./polygon { Polygon, clip_under, contains, cut_out, wet_part }
import ./room { area_of }
import ./shapes { Outline }
import ./vector { Vector, vec }
import ./water { Pool, Water }

// It's taller than the sink, so that water always has a level, even on its way to the overflow.
const sink_outline: Polygon = [
  vec(-room.side, room.ceiling),
  vec(-room.side, 0.0),
  vec(room.side, 0.0),
  vec(room.side, room.ceiling),
]

pub data Survey {
  sink: Basin,
  puddles: List<Basin>,
  // For each dish, the dishes that it's in, with the innermost first.
  hosts: List<List<Int>>,
  // For each dish, the partitions that divide its hollow.
  partitions: List<List<Partition>>,
}

// `hosts` says which dishes are in which.
pub fn Survey.new(
  dishes: [Dish],
  water: Water,
  take hosts: List<List<Int>>,
  take partitions: List<List<Partition>>,
) -> Survey {
  claim identical(result.hosts, hosts) and identical(result.partitions, partitions)

  measure(poses_of(dishes), water, hosts, partitions)
}

// All of a dish that the levels depend on. A Sink claims that its survey is that of its dishes as
// they are now, yet their air is counted from that survey, and so changes after it's made. Since
// `measure` is given only poses, which have no air, the prover can see that the claim still holds.
pub data Pose { outline: read Outline, slosh: F64 }

pub fn poses_of(dishes: [Dish]) -> List<Pose> {
  dishes.map(dish => Pose { outline: dish.outline, slosh: dish.slosh })
}

fn measure(
  dishes: [Pose],
  water: Water,
  take hosts: List<List<Int>>,
  take partitions: List<List<Partition>>,
) -> Survey {
  var sink_guests = List<Guest>(), guests = List.filled(dishes.size, List<Guest>())
  for index, dish in dishes {
    var uncut: List<Polygon> = [dish.outline.hull]
    for host in hosts[index] {
      for piece in replace(edit uncut, []) {
        hull = cut_out(piece, dishes[host].outline.cavity, edit uncut)
        if not hull.is_empty() { guests[host].push(Guest { dish: index, hull }) }
      }
    }

    for hull in take uncut { sink_guests.push(Guest { dish: index, hull }) }
  }

  puddles = List.filled_by(dishes.size, i => {
    (dish, size) = (dishes[i], area_of(water.in_dishes[i]))

    // A chink on the inner side of a guest's wall would be in that guest.
    is_in_guest = partitions[i].any(it => it.wet_side == :inner and hosts[it.owner].has(i))
    can_choke = not guests[i].is_empty() and not is_in_guest
    Basin(dish.outline.cavity, guests[i], size, dish.slosh, can_choke, partitions[i])
  })

  Survey {
    sink: Basin(sink_outline, sink_guests, area_of(water.in_sink), 0.0),
    puddles,
    hosts,
    partitions,
  }
}

// A dish is in each dish that it reaches into. If two reach into each other, only the smaller is in
// the larger, or the newer in its twin. Were that to depend on how they lie, they'd keep swapping.
// `earlier` is the last answer, for the same dishes or the first few of them.
pub fn find_hosts(dishes: [Dish], earlier: [List<Int>]) -> List<List<Int>> {
  var hosts = List.filled(dishes.size, List<Int>())
  for newer in 0..dishes.size {
    for older in 0..newer {
      is_larger = dishes[newer].kind.shape().hull_area > dishes[older].kind.shape().hull_area
      (small, large) = if is_larger { (older, newer) } else { (newer, older) }
      if dishes[small].reaches_into(dishes[large]) {
        hosts[small].push(large)
      } else if dishes[large].reaches_into(dishes[small]) {
        // A swap hands over all the space that they share, and the jolt can swap them back. So two
        // that were hooked stay so until their mouths part.
        is_still_hooked = earlier.get(small)?.has(large) == true
          and dishes[small].is_mouth_to_mouth_with(dishes[large])
        if is_still_hooked { hosts[small].push(large) } else { hosts[large].push(small) }
      }
    }
  }

  hosts.map(group => innermost_first(group, hosts))
}

// The hosts that were saved, or none if those aren't the dishes that each one is in. Two hosts that
// could go in either order stay as they were.
pub fn restored_hosts(saved: [List<Int>], dishes: [Dish]) -> List<List<Int>>? {
  found = find_hosts(dishes, saved)
  if saved.map(group => group.sorted()) != found.map(group => group.sorted()) { return none }
  saved.map(group => innermost_first(group, found))
}

// Which dishes are in which, once one has been put away and the later ones have new numbers.
pub fn hosts_without(take hosts: List<List<Int>>, gone: Int) -> List<List<Int>> {
  hosts.remove(gone)
  hosts.map(group => renumbered(group, gone))
}

fn renumbered(group: [Int], gone: Int) -> List<Int> {
  claim every dish: Int { result.has(dish) == group.has(old_number(dish, gone)) }

  group.filter_map(dish => new_number(dish, gone))
}

// The number that a dish had before another was put away.
pub spec fn old_number(dish: Int, gone: Int) -> Int {
  if dish < gone { dish } else { dish + 1 }
}

// Puts each of a group of dishes before those that it's in. In a pile, each of a ring of dishes can
// be in the next, and then the one with the fewest in it goes first.
fn innermost_first(group: [Int], hosts: [List<Int>]) -> List<Int> {
  var left: List<Int> = group, sorted = List<Int>()
  loop {
    inner = left.min_by(dish => left.count(other => hosts[other].has(dish))) else return sorted
    sorted.push(inner)
    left.retain(dish => dish != inner)
  }
}

pub fn Survey.basin(self, pool: Pool) -> read Basin {
  match pool {
    :sink => @sink
    :dish(index) => @puddles[index]
  }
}

pub fn Survey.sink_level(self) -> F64 { @sink.surface.pivot.y }

// The area inside a dish that neither its water nor a guest takes up. A guest's hollow is its own.
// It isn't always air, since water takes time to fill the room that a guest has left.
pub fn Survey.room_left(self, dish: Int) -> F64 { max(@puddles[dish].free_room(), 0.0) }

// The pool whose basin a point is in, whether or not it's under water there.
pub fn Survey.pool_at(self, point: Vector) -> Pool {
  var around = List<Int>()
  for index in 0..@puddles.size {
    if @can_reach(index, point) { around.push(index) }
  }

  :dish(@innermost_of(around) else return :sink)
}

pub fn Survey.innermost_of(self, group: [Int]) -> Int? { innermost_first(group, @hosts).first() }

// Whether a dish's water could reach a point. A curved wall bulges into the basin that's outside
// it.
pub fn Survey.can_reach(self, dish: Int, point: Vector) -> Bool {
  contains(@puddles[dish].outline, point)
    and not @partitions[dish].any(
      it => it.wet_side == :outer and contains(@puddles[it.owner].outline, point)
    )
}

// A point in a dish's own water, as near its middle as the dishes in it allow.
pub fn Survey.point_in_water(self, dish: Int) -> Vector {
  puddle = @puddles[dish]
  middle = wet_part(puddle.outline, puddle.surface).center
  for share in [0.0, 0.25, 0.5, 0.75, 0.99] {
    for corner in clip_under(puddle.outline, puddle.surface) {
      point = middle + (corner - middle) * share
      is_taken = puddle.guests.any(guest => contains(guest.hull, point))
      if @can_reach(dish, point) and not is_taken { return point }
    }
  }

  middle
}

// The pool that's just outside a dish, at a point on its hull.
pub fn Survey.pool_beside(self, dish: Int, point: Vector) -> Pool {
  claim if result is :dish(host) { @hosts[dish].has(host) }

  :dish(@hosts[dish].first_where(it => @is_beside(it, dish, point)) else return :sink)
}

// Whether a host's water could be just outside its guest at a point. A host that hangs on the
// guest's rim only holds a share of the pool on one side of that wall.
pub fn Survey.is_beside(self, host: Int, guest: Int, point: Vector) -> Bool {
  @can_reach(host, point) and @wet_side(host, guest) is none
}

// The side of a partition that a dish's water is kept to, if any.
pub fn Survey.wet_side(self, dish: Int, owner: Int) -> Side? {
  @partitions[dish].first_where(it => it.owner == owner)?.wet_side
}

// Whether a dish is in another, or hangs on its rim.
pub spec fn Survey.is_in_or_on(self, dish: Int, other: Int) -> Bool {
  @hosts[dish].has(other) or @partitions.get(dish)?.any(it => it.owner == other) == true
}

// Whether a dish's mouth may open on a pool. It can't if its water is kept outside that one's wall.
pub spec fn Survey.may_open_on(self, dish: Int, pool: Pool) -> Bool {
  if pool is :dish(other) {
    @is_in_or_on(dish, other) and @wet_side(dish, other) != :outer
  }
}

// The dishes' numbers, in an order that has each host before its guests.
pub fn Survey.outermost_first(self) -> List<Int> {
  innermost_first(List.filled_by(@hosts.size, dish => dish).reversed(), @hosts).reversed()
}

// Whether a dish is in `outer`, or in a dish that's in it, and so on.
pub fn Survey.is_within(self, dish: Int, outer: Int) -> Bool {
  var unvisited: List<Int> = [dish], found = List<Int>()
  while unvisited.pop() is some(inner) {
    further = @hosts[inner].filter(host => not found.has(host))
    found.extend(further)
    unvisited.extend(further)
  }

  found.has(outer)
}
