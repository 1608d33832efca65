// The player's hand. It pulls a dish toward a target with limited strength, so it can dunk a pot
// but can't force one through another dish.
import math { pi }
import ./dish { Dish }
import ./polygon { contains, nearest_on_edge }
import ./room { gravity, tick }
import ./survey { Survey }
import ./vector { Vector, vec }

// A dish that's held by its body keeps the angle that it's given. One that's held by a lip is free
// to tip. The lips are named for a dish that's upright.
pub type Hold = body | left_lip | right_lip

pub data Grip { dish: Int, hold: Hold }

pub fn Grip.point(self, dish: Dish) -> Vector {
  match @hold {
    :body => dish.position
    :left_lip => dish.outline.wall[0]
    :right_lip => dish.outline.wall[dish.outline.wall.size - 1]
  }
}

// What a finger at `point` would take hold of: a lip, or else a wall, or else the dish round it.
pub fn grip_at(point: Vector, radius: F64, dishes: [Dish], survey: Survey) -> Grip? {
  var lips = List<(Grip, F64)>(), walls = List<(Grip, F64)>(), around = List<Int>()
  for index, dish in dishes {
    if contains(dish.outline.cavity, point) { around.push(index) }
    for hold in [Hold.left_lip, Hold.right_lip] {
      grip = Grip { dish: index, hold }
      lips.push((grip, (grip.point(dish) - point).length()))
    }

    for edge in dish.outline.edges() {
      distance = (nearest_on_edge(edge.from, edge.to, point) - point).length()
      walls.push((Grip { dish: index, hold: :body }, distance))
    }
  }

  if nearest(lips, radius) is some(grip) { return grip }
  if nearest(walls, 0.5 * radius) is some(grip) { return grip }
  Grip { dish: try survey.innermost_of(around), hold: :body }
}

fn nearest(grips: [(Grip, F64)], within: F64) -> Grip? {
  (grip, distance) = try grips.min_by(it => it.1)
  if distance <= within { grip } else { none }
}

// A finger that rests on a lip bears down at this speed, for at most this distance.
const press_speed = 7.0
const longest_press = 20.0

const fastest_pull = 110.0

pub type Hand {
  pub readonly grip: Grip,
  pub readonly target: Vector,
  angle: F64,
  // How much further the finger will press by itself.
  press_left: F64,
  // The impulses that it has used so far in this tick.
  pull: Vector = Vector {},
  twist: F64 = 0.0,
}

pub fn Hand.new(grip: Grip, dish: Dish) -> Hand {
  // A dish that's nearly upright or nearly overturned is squared up.
  square = (dish.angle / pi).round() * pi
  Hand {
    grip,
    target: grip.point(dish),
    angle: if (dish.angle - square).abs() < 0.4 { square } else { dish.angle },
    press_left: if grip.hold == :body { 0.0 } else { longest_press },
  }
}

pub fn Hand.move_to(edit self, target: Vector) {
  @target = vec(target.x.clamp(-room.side, room.side), target.y.clamp(0.0, room.ceiling - 3.0))
  @press_left = 0.0
}

// Turns the dish counterclockwise. A stuck dish is never owed more than a turn, or it would spin
// wildly once it came free.
pub fn Hand.turn(edit self, angle: F64, dish: Dish) {
  @angle = (@angle + angle).clamp(dish.angle - 2.0 * pi, dish.angle + 2.0 * pi)
}

pub fn Hand.begin_tick(edit self) {
  @pull = Vector {}
  @twist = 0.0
  press = min(press_speed * tick, @press_left)
  @press_left -= press
  @target.y -= press
}

// Brings the dish closer to moving as the hand wants. It takes turns with the contacts.
pub fn Hand.relax(edit self, edit dish: Dish) {
  strength = (1.2 * dish.kind.shape().hull_area + 2.0 * dish.mass) * gravity * tick

  (wanted_spin, leverage) = @turning(dish)
  twist = (@twist + (wanted_spin - dish.spin) * dish.inertia).clamp(
    -strength * leverage,
    strength * leverage,
  )
  dish.spin += (twist - @twist) / dish.inertia
  @twist = twist

  point = @grip.point(dish)
  wanted = ((@target - point) * 12.0).limited_to(fastest_pull)
  for axis in [vec(1.0, 0.0), vec(0.0, 1.0)] {
    needed = (wanted - dish.velocity_at(point)).dot(axis) / dish.give(point, axis)
    pull = (@pull + axis * needed).limited_to(strength)
    dish.push(pull - @pull, point)
    @pull = pull
  }
}

// The spin that the hand wants the dish to have, and its leverage for bringing that about.
fn Hand.turning(self, dish: Dish) -> (F64, F64) {
  if @grip.hold == :body {
    return (((@angle - dish.angle) * 12.0).clamp(-5.0, 5.0), 0.5 * dish.reach())
  }

  // An overturned dish would only dive under a press, so the finger pries it over as well.
  if @press_left > 0.0 and dish.facing().y < 0.0 {
    return (if @grip.hold == :left_lip { -0.8 } else { 0.8 }, 0.1 * dish.reach())
  }

  // Otherwise a fingertip only steadies the dish a little.
  (0.0, 0.004 * dish.reach() * dish.spin.abs())
}
