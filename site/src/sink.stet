// The whole simulation: the dishes, the water, and what happens to them in each tick.
import ./contacts { Contacts }
import ./dish { Dish }
import ./room { gravity, tick }
import ./water { Water }

const solver_rounds = 10

pub type Sink {
  pub readonly dishes: List<Dish> = [],
  pub readonly water: Water = Water(),
  contacts: Contacts = Contacts(),
}
  // Each dish has its own share of the water, and no share outlives its dish.
  claim @water.in_dishes.size == @dishes.size

pub fn Sink.new() -> Sink { Sink {} }

pub fn Sink.add(edit self, take dish: Dish) {
  @dishes.push(dish)
  @water.add_dish()
}

pub fn Sink.step(edit self) {
  for edit dish in @dishes {
    dish.velocity.y -= gravity * tick
    dish.limit_speed()
  }

  @contacts.renew(edit @dishes)
  for _ in 0..solver_rounds { @contacts.relax(edit @dishes) }
  for edit dish in @dishes { dish.drift(tick) }
}
