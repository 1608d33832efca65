// How a dish is getting on, in the terms that a player would use.
import ./polygon { wet_part }
import ./room { gravity, tick }
import ./sink { Sink }
import ./water { Pool }

// A dish that rises or drops more slowly than this, in centimeters a second, has stopped.
const stillness = 0.2

// A dish that outweighs its lift by less than this area of water just hangs where it is.
const least_weight = 0.01

pub type Footing = held | falling | afloat | sinking | resting | sunk

pub data Standing {
  footing: Footing,
  // The pool that holds most of it up, or else the one that it's in.
  pool: Pool,
  // The innermost dish that it's in, however little of it is in there.
  host: Int?,
  // The area of the air that's shut in it, apart from any in its guests.
  trapped_air: F64,
}

pub fn Standing.new(sink: Sink, index: Int) -> Standing {
  dish = sink.dishes[index]
  hosts = sink.survey.hosts[index].map(host => Pool.dish(host))
  lifts = (hosts + [Pool.sink]).map(pool => (pool, displaced(sink, index, pool)))

  // A sliver of a dish can overlap its host's wall, and that isn't enough to count.
  (pool, _) = lifts.min_by(it => -max(it.1, 1.0)) else panic("there's always the sink")
  lift = lifts.sum(it => it.1)
  puddle = sink.survey.puddles[index]
  weight = dish.kind.mass + wet_part(puddle.outline, puddle.surface).area

  // Floating dishes lean on each other, and that isn't enough to count either.
  is_borne =
    sink.contacts.support_of(index) > 0.1 * max(dish.kind.mass, weight - lift) * gravity * tick

  footing: Footing = if sink.hand?.grip.dish == index {
    :held
  } else if is_submerged(sink, index) {
    footing_under_water(sink, index, weight - lift > least_weight)
  } else if is_borne or is_aground(sink, index) {
    :resting
  } else if lift == 0.0 {
    :falling
  } else {
    :afloat
  }

  Standing {
    footing,
    pool,
    host: sink.survey.hosts[index].first(),
    trapped_air: trapped_air(sink, index),
  }
}

fn trapped_air(sink: Sink, index: Int) -> F64 {
  is_trapped =
    is_shut(sink, index) or sink.survey.hosts[index].any(host => is_shut_in(sink, index, host))
  if not is_trapped { return 0.0 }

  // The room that a guest has just left isn't air, though water has yet to fill it.
  space = sink.survey.room_left(index)
  min(space, sink.dishes[index].air else space)
}

// A hung dish's mouth can be under water on its wet side, and open on the other.
fn is_shut(sink: Sink, index: Int) -> Bool {
  sink.mouth(index).is_under_water()
    and sink.dishes[index].facing().y < 0.0
    and sink.survey.partitions[index].is_empty()
}

// Whether a guest's air can get no further than its host's pocket, or the water round that.
fn is_shut_in(sink: Sink, guest: Int, host: Int) -> Bool {
  lip = sink.mouth(guest).upper_lip
  is_shut(sink, host)
    and (sink.survey.is_beside(host, guest, lip) or lip.y < sink.mouth(host).rim.outside)
}

// Whether the whole dish is under water, and not just its mouth. A corner can dig into its host's
// wall, so it's also wet if the water beside its own wall is over it.
fn is_submerged(sink: Sink, index: Int) -> Bool {
  outline = sink.dishes[index].outline
  for i, corner in outline.hull {
    pools = [corner, outline.wall[i]].map(point => sink.survey.pool_beside(index, point))
    if pools.all(pool => sink.survey.basin(pool).surface.depth_of(corner) <= 0.0) { return false }
  }

  true
}

// Under water a dish may weigh next to nothing, so how hard it presses says nothing of its footing.
fn footing_under_water(sink: Sink, index: Int, is_heavy: Bool) -> Footing {
  if sink.contacts.bearers_of(index).has(none) { return :sunk }

  // Its water travels with the innermost dish that isn't itself under water.
  carrier = sink.survey.hosts[index].first_where(host => not is_submerged(sink, host))
  rise =
    sink.dishes[index].velocity.y - (carrier.map(host => sink.dishes[host].velocity.y) else 0.0)
  if rise < -stillness { return :sinking }
  if sink.contacts.is_against_dish(index) and (is_heavy or rise < stillness) { return :sunk }
  if is_heavy { :sinking } else { :afloat }
}

// Whether a dish stands on the floor or in its host, however lightly, or on a dish that does.
fn is_aground(sink: Sink, index: Int) -> Bool {
  var unvisited: List<Int> = [index], found = List<Int>()
  while unvisited.pop() is some(upper) {
    for bearer in sink.contacts.bearers_of(upper) {
      lower = bearer else return true
      if sink.survey.hosts[index].has(lower) { return true }
      if found.has(lower) { continue }
      found.push(lower)
      unvisited.push(lower)
    }
  }

  false
}

fn displaced(sink: Sink, index: Int, pool: Pool) -> F64 {
  basin = sink.survey.basin(pool)
  basin.guests.sum(it => if it.dish == index { wet_part(it.hull, basin.surface).area } else { 0.0 })
}

pub fn Standing.describe(self, sink: Sink) -> Text {
  place = match @host {
    none => "the sink"
    some(host) => "the {sink.dishes[host].kind.label.lower_ascii()}"
  }

  match @footing {
    :held => "In your hand"
    :falling => "Falling"
    :afloat => "Afloat in {place}"
    :sinking => "Going down in {place}"
    :resting => "Resting in {place}"
    :sunk => "Sunk in {place}"
  }
}
