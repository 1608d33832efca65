// What water does to a dish. It's held up by each pool that it's a guest of, where it displaces
// that pool, and weighed down by its own puddle, where that lies. The puddle runs to the low side,
// which is why a dish with water in it is tippier.
import ./basin { Basin }
import ./dish { Dish }
import ./polygon { WetPart, wet_part }
import ./room { area_of, gravity, tick }
import ./survey { Survey }
import ./vector { Vector, vec }
import ./water { Water }

// How quickly water slows what's moving or turning in it, for each second.
const drag = 4.5
const spin_drag = 5.0

// A dish has to shift this much of the water that it displaces, in order to move.
const added_mass = 0.5

// One piece of a dish that's under water. Its `host` is none for the sink.
data Immersion { dish: Int, host: Int?, wet: WetPart }

// Applies a tick's worth of weight, buoyancy and drag.
pub fn apply_forces(edit dishes: [Dish], survey: Survey, water: Water) {
  immersions = find_immersions(survey)
  for index in 0..dishes.size {
    displaced = immersions.sum(it => if it.dish == index { it.wet.area } else { 0.0 })
    set_mass(edit dishes[index], area_of(water.in_dishes[index]), displaced)
  }

  // Drag comes first. If it saw the speed that weight is about to add, it would hold dishes up.
  for immersion in immersions { immersion.slow(edit dishes) }
  for index, puddle in survey.puddles { weigh_down(edit dishes[index], puddle) }
  for immersion in immersions { immersion.hold_up(edit dishes) }
  for edit dish in dishes { dish.limit_speed() }
}

fn find_immersions(survey: Survey) -> List<Immersion> {
  var immersions = immersions_in(survey.sink, none)
  for host, puddle in survey.puddles { immersions.append(immersions_in(puddle, host)) }
  immersions
}

fn immersions_in(basin: Basin, host: Int?) -> List<Immersion> {
  basin.guests.map(it => Immersion { dish: it.dish, host, wet: wet_part(it.hull, basin.surface) })
}

// Most of the water stays put when a dish turns, so it adds less to the inertia than to the mass.
fn set_mass(edit dish: Dish, puddle: F64, displaced: F64) {
  carried = puddle + added_mass * displaced
  dish.mass = dish.kind.mass + carried
  dish.inertia = (dish.kind.mass + 0.5 * carried) * dish.kind.shape().gyration
}

// The puddle presses on the dish as if its guests were water too, which passes their weight on.
fn weigh_down(edit dish: Dish, puddle: Basin) {
  filled = wet_part(puddle.outline, puddle.surface)
  dish.velocity.y -= dish.kind.mass * gravity * tick / dish.mass
  dish.push(-lift_of(filled), filled.center)
}

fn lift_of(wet: WetPart) -> Vector { vec(0.0, wet.area * gravity * tick) }

fn Immersion.hold_up(self, edit dishes: [Dish]) {
  // The water in a dish that's jolted passes the jolt on, so a lifted pot takes its cup along.
  jolt = if @host is some(host) { dishes[host].jolt } else { Vector {} }
  edit dish = dishes[@dish]
  dish.push(lift_of(@wet), @wet.center)
  dish.velocity += jolt * ((1.0 + added_mass) * @wet.area / dish.mass)
}

fn Immersion.slow(self, edit dishes: [Dish]) {
  // A dish that rides high makes waves, which slow it more than its small wet area would.
  grip = (@wet.area + 1.5 * @wet.waterline) * tick

  // The water in a dish travels with it.
  current = if @host is some(host) { dishes[host].velocity } else { Vector {} }
  edit dish = dishes[@dish]
  resistance = (current - dish.velocity) * (drag * grip)
  dish.spin -= dish.spin * min(spin_drag * grip / dish.mass, 1.0)
  dish.velocity += resistance / dish.mass
  if @host is some(host) { dishes[host].velocity -= resistance / dishes[host].mass }
}
