// A dish as a rigid body.
import ./polygon { contains, cuts_along, meets }
import ./room { gravity, tick }
import ./shapes { Kind, Outline }
import ./vector { Vector, vec }

// Nothing moves faster than this, in centimeters or radians a second, so that walls don't pass
// through each other.
const top_speed = 130.0
const top_spin = 8.0

pub const steepest_slosh = 0.45

// A point that's less than this far behind a mouth is on it, but for rounding.
const mouth_error = 1e-6

pub type Dish {
  pub readonly kind: Kind,
  // Where its center of mass is, and how far it has turned counterclockwise from upright.
  pub readonly position: Vector,
  pub readonly angle: F64,
  // Its kind's outline, moved to that position and angle.
  pub readonly outline: Outline,
  pub velocity: Vector = Vector {},
  pub spin: F64 = 0.0,
  // These count the water that has to move when the dish does.
  pub mass: F64,
  pub inertia: F64,
  // The area of air that it has, while it can get no more. That's while its mouth is under water,
  // or is in a host that has no air to spare. pockets.stet keeps this count.
  pub air: F64? = none,
  // The slope of its puddle, and how fast that's changing.
  pub readonly slosh: F64 = 0.0,
  slosh_rate: F64 = 0.0,
  // How much its velocity changed in the last tick, which its puddle and its guests feel.
  pub readonly jolt: Vector = Vector {},
  earlier_velocity: Vector = Vector {},
}

pub fn Dish.new(kind: Kind, position: Vector, angle: F64 = 0.0) -> Dish {
  Dish {
    kind,
    position,
    angle,
    outline: kind.shape().outline.moved(position, angle),
    mass: kind.mass,
    inertia: kind.mass * kind.shape().gyration,
  }
}

// All of a dish that can't be worked out again.
pub data SavedDish {
  kind: Kind,
  position: Vector,
  angle: F64,
  air: F64?,
  slosh: F64,
  slosh_rate: F64,
  velocity: Vector,
  spin: F64,
  jolt: Vector,
}

pub fn Dish.saved(self) -> SavedDish {
  Dish { kind, position, angle, air, slosh, slosh_rate, velocity, spin, jolt, .. } = self
  SavedDish { kind, position, angle, air, slosh, slosh_rate, velocity, spin, jolt }
}

// Each tick sets its mass and inertia before using them.
pub fn SavedDish.restored(self) -> Dish {
  SavedDish { kind, position, angle, air, slosh, slosh_rate, velocity, spin, jolt } = self
  placed = Dish(kind, position, angle)
  Dish { ..placed, air, slosh, slosh_rate, velocity, spin, jolt, earlier_velocity: velocity }
}

pub fn Dish.reach(self) -> F64 { @kind.shape().reach }

pub fn Dish.is_near(self, other: Dish, margin: F64 = 0.0) -> Bool {
  (@position - other.position).length() < @reach() + other.reach() + margin
}

// The way that its mouth faces.
pub fn Dish.facing(self) -> Vector { vec(-@angle.sin(), @angle.cos()) }

// The two ends of its mouth. The first is on the left when it's upright.
pub fn Dish.lips(self) -> (Vector, Vector) {
  (@outline.cavity[0], @outline.cavity[@outline.cavity.size - 1])
}

pub fn Dish.mouth_width(self) -> F64 {
  (left, right) = @lips()
  (right - left).length()
}

// How far a point is in front of its mouth. It's negative for a point that's behind.
pub fn Dish.beyond_mouth(self, point: Vector) -> F64 { (point - @lips().0).dot(@facing()) }

// Where a straight path first crosses the middle of its wall, if it does. The wall's outline is
// closed across the mouth, but a cut there is no crossing.
pub fn Dish.wall_crossing(self, from: Vector, to: Vector) -> Vector? {
  var cuts = cuts_along(@outline.wall, from, to)
  cuts.retain(cut => @beyond_mouth(from + (to - from) * cut) < -mouth_error)
  from + (to - from) * try cuts.min()
}

pub fn Dish.has_lip_in(self, other: Dish) -> Bool {
  wall = @outline.wall[..]
  contains(other.outline.cavity, wall[0]) or contains(other.outline.cavity, wall[wall.size - 1])
}

// Whether any of its wall is in another dish's hollow. Its corners alone wouldn't tell, since those
// that it rests on dig into the other's wall.
pub fn Dish.reaches_into(self, other: Dish) -> Bool {
  if not @is_near(other) { return false }
  (hull, hollow) = (@outline.hull[..], other.outline.cavity[..])
  for i in 1..hull.size {
    if meets(hollow, hull[i - 1], hull[i]) { return true }
  }

  (left, right) = @lips()
  meets(hollow, left, hull[0]) or meets(hollow, right, hull[hull.size - 1])
}

// Whether another dish faces this one, with some of its mouth in this one's hollow.
pub fn Dish.is_mouth_to_mouth_with(self, other: Dish) -> Bool {
  (left, right) = other.lips()
  @facing().dot(other.facing()) < 0.0 and meets(@outline.cavity, left, right)
}

pub fn Dish.velocity_at(self, point: Vector) -> Vector {
  @velocity + (point - @position).left() * @spin
}

pub fn Dish.push(edit self, impulse: Vector, point: Vector) {
  @velocity += impulse / @mass
  @spin += (point - @position).cross(impulse) / @inertia
}

// How much speed a point gains along `direction`, for each unit of impulse there.
pub fn Dish.give(self, point: Vector, direction: Vector) -> F64 {
  leverage = (point - @position).cross(direction)
  1.0 / @mass + leverage * leverage / @inertia
}

pub fn Dish.limit_speed(edit self) {
  @velocity = @velocity.limited_to(top_speed)
  @spin = @spin.clamp(-top_spin, top_spin)
}

pub fn Dish.drift(edit self) {
  @jolt = @velocity - @earlier_velocity
  @earlier_velocity = @velocity
  @position += @velocity * tick
  @angle += @spin * tick
  @outline = @kind.shape().outline.moved(@position, @angle)
}

// The puddle swings like a pendulum, which is slower in a wider dish. It piles up behind a dish
// that speeds up, and is dragged round by one that turns.
pub fn Dish.slosh_puddle(edit self) {
  resting_slope = (-@jolt.x / (gravity * tick)).clamp(-steepest_slosh, steepest_slosh)
  stiffness = 2.0 * gravity / @mouth_width()
  @slosh_rate += (stiffness * (resting_slope - @slosh) + 2.2 * (@spin - @slosh_rate)) * tick
  @slosh = (@slosh + @slosh_rate * tick).clamp(-steepest_slosh, steepest_slosh)
}

// Once the water outside is over a lip, the puddle has no free surface of its own to slosh.
pub fn Dish.calm_puddle(edit self) {
  @slosh *= 0.85
  @slosh_rate = 0.0
}
