// How a dish is getting on, in the terms that a player would use.
import ./polygon { wet_part }
import ./room { gravity, tick }
import ./sink { Sink }
import ./water { Pool }

pub type Footing = held | falling | afloat | sinking | resting | sunk

pub data Standing {
  footing: Footing,
  // The pool that holds most of it up, or else the one that it's in.
  pool: Pool,
  // The innermost dish that it's in, however little of it is in there.
  host: Int?,
  // The area of the air that's shut in under it.
  trapped_air: F64,
}

pub fn Standing.new(sink: Sink, index: Int) -> Standing {
  dish = sink.dishes[index]
  hosts = sink.survey.hosts[index].map(host => Pool.dish(host))
  lifts = (hosts + [Pool.sink]).map(pool => (pool, displaced(sink, index, pool)))

  // A sliver of a dish can overlap its host's wall, and that isn't enough to count.
  (pool, _) = lifts.min_by(it => -max(it.1, 1.0)) else panic("there's always the sink")
  lift = lifts.sum(it => it.1)
  is_under = lift > dish.kind.shape().hull_area - 0.01
  puddle = sink.survey.puddles[index]
  weight = dish.kind.mass + wet_part(puddle.outline, puddle.surface).area

  footing: Footing = if sink.hand?.grip.dish == index {
    :held
  } else if sink.support_of(index) > 0.1 * max(dish.kind.mass, weight - lift) * gravity * tick {
    if is_under { :sunk } else { :resting }
  } else if lift == 0.0 {
    :falling
  } else if is_under and weight > lift {
    :sinking
  } else {
    :afloat
  }

  is_shut = sink.mouth(index).is_under_water() and dish.facing().y < 0.0
  Standing {
    footing,
    pool,
    host: sink.survey.hosts[index].first(),
    trapped_air: if is_shut { sink.air_in(index) } else { 0.0 },
  }
}

fn displaced(sink: Sink, index: Int, pool: Pool) -> F64 {
  basin = sink.survey.basin(pool)
  basin.guests.sum(it => if it.dish == index { wet_part(it.hull, basin.surface).area } else { 0.0 })
}

pub fn Standing.describe(self, sink: Sink) -> Text {
  place = match @host {
    none => "the sink"
    some(host) => "the {sink.dishes[host].kind.label.lower_ascii()}"
  }

  match @footing {
    :held => "In your hand"
    :falling => "Falling"
    :afloat => "Afloat in {place}"
    :sinking => "Going down in {place}"
    :resting => "Resting in {place}"
    :sunk => "Sunk in {place}"
  }
}
