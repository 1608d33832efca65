// Keeps dishes out of each other and out of the sink's walls, by trading impulses where they touch.
//
// Walls are thin, so a contact is made while there's still a gap, and only lets that gap close. It
// starts from the impulse that it needed a tick ago, which lets a cup bear a full pot.
import ./dish { Dish }
import ./news { Knock }
import ./numbering { new_number }
import ./polygon { nearest_on_edge }
import ./room { tick }
import ./shapes { Edge, wall_radius }
import ./vector { Vector, vec }

pub const friction = 0.35

// Walls may overlap by this much, so that a dish at rest doesn't tremble.
const slack = 0.02

// Walls yield a little under pressure. If they didn't, it would build without limit in a dish
// that's wedged, and fling the dish across the sink when it came free.
const softness = 0.0005

// A surface whose normal points upward by less than this is too steep to stand on.
const least_ledge = 0.1

// A dish that all but floats keeps lifting off by less than this, so that still counts as touching.
const hairbreadth = 0.005

// How quickly a dish that's steadied loses its speed, for each second.
const steadying = 2.0

// A corner of one dish, and the edge of another that it's near. The sink is an `other` of none.
data Touch { dish: Int, corner: Int, other: Int?, edge: Int }

data Contact {
  touch: Touch,
  point: Vector,
  // It points toward the dish that has the corner.
  normal: Vector,
  gap: F64,
  pressure: F64 = 0.0,
  rub: F64 = 0.0,
  is_new: Bool = true,
}

pub type Contacts { all: List<Contact> = [] }

pub fn Contacts.new() -> Contacts { Contacts {} }

// A corner that touched an edge in the last tick, with its pressure and rub if it was pressed
// there.
pub data SavedContact { dish: Int, corner: Int, other: Int?, edge: Int, impulses: (F64, F64)? }

pub fn Contacts.saved(self) -> List<SavedContact> {
  @all.filter(it => it.is_touching()).map(it => {
    Touch { dish, corner, other, edge } = it.touch
    impulses: (F64, F64)? = if it.pressure > 0.0 { (it.pressure, it.rub) } else { none }
    SavedContact { dish, corner, other, edge, impulses }
  })
}

// No dish is fast enough to press across a gap this wide.
const widest_gap = 6.0

// The last tick's contacts, which were found before the dishes moved. There are none if one that
// was saved isn't there, or was saved twice.
pub fn Contacts.restored(saved: [SavedContact], dishes: [Dish]) -> Contacts? {
  earlier =
    dishes.map(it => Dish(it.kind, it.position - it.velocity * tick, it.angle - it.spin * tick))
  var unmatched = Map.of(find_contacts(earlier, widest_gap), it => (it.touch, it))
  var all = List<Contact>()
  for SavedContact { dish, corner, other, edge, impulses } in saved {
    found = try unmatched.swap_remove(Touch { dish, corner, other, edge })
    (pressure, rub) = impulses else (0.0, 0.0)
    all.push(Contact { ..found, pressure, rub })
  }

  Contacts { all }
}

// Forgets a dish that has been put away, and gives the later ones their new numbers.
pub fn Contacts.remove_dish(edit self, gone: Int) {
  @all = @all.filter_map(it => Contact { ..it, touch: try it.touch.renumbered(gone) })
}

fn Touch.renumbered(self, gone: Int) -> Touch? {
  other: Int? = if @other is some(dish) { try new_number(dish, gone) } else { none }
  Touch { ..self, dish: try new_number(@dish, gone), other }
}

// Finds the contacts for the next tick, and applies the impulses of those that have lasted.
pub fn Contacts.renew(edit self, edit dishes: [Dish]) {
  earlier = Map.of(@all.filter(it => it.pressure > 0.0), it => (it.touch, (it.pressure, it.rub)))
  @all = find_contacts(dishes, margin_for(dishes))
  for edit contact in @all {
    (pressure, rub) = earlier.get(contact.touch) else continue
    contact.pressure = pressure
    contact.rub = rub
    contact.is_new = false
    contact.apply(edit dishes, contact.impulse())
  }
}

// Brings every contact closer to being met. It takes several rounds to meet them all.
pub fn Contacts.relax(edit self, edit dishes: [Dish]) {
  for edit contact in @all { contact.relax(edit dishes) }
}

// Slows each dish that's against another. Friction can't slow one that turns on a single point, so
// a dry cup on a rim, or a top-heavy stack, would otherwise rock for ever.
pub fn Contacts.steady(self, edit dishes: [Dish]) {
  for index in 0..dishes.size {
    if not @is_against_dish(index) { continue }
    dishes[index].velocity *= 1.0 - steadying * tick
    dishes[index].spin *= 1.0 - steadying * tick
  }
}

// Whether any wall would end the tick half sunk into another, at the speeds that the dishes have
// now.
pub fn Contacts.is_crushing(self, dishes: [Dish]) -> Bool {
  @all.any(it => it.gap + it.speed_along(dishes, it.normal) * tick < -wall_radius)
}

// The upward impulse that a dish had from whatever it touched, in the last tick.
pub fn Contacts.support_of(self, dish: Int) -> F64 {
  @all.sum(it => {
    upward = it.impulse().y
    if it.touch.dish == dish { upward } else if it.touch.other == dish { -upward } else { 0.0 }
  })
}

// What a dish lay on in the last tick, however lightly. The sink's floor is none.
pub fn Contacts.bearers_of(self, dish: Int) -> List<Int?> {
  var bearers = List<Int?>()
  for contact in @all {
    if not contact.is_touching() { continue }
    touch = contact.touch
    if touch.dish == dish and contact.normal.y > least_ledge { bearers.push(touch.other) }
    if touch.other == dish and contact.normal.y < -least_ledge { bearers.push(touch.dish) }
  }

  bearers
}

// Whether a dish touched another in the last tick, in any direction.
pub fn Contacts.is_against_dish(self, dish: Int) -> Bool {
  @all.any(it => {
    it.is_touching() and it.touch.other is some(other) and (it.touch.dish == dish or other == dish)
  })
}

// The hardest of the last tick's knocks, if any was hard enough to hear.
pub fn Contacts.loudest_knock(self, dishes: [Dish]) -> Knock? {
  knocks = @all.filter(it => it.is_new and it.pressure > 0.0).map(it => {
    dish = dishes[it.touch.dish]
    Knock { kind: dish.kind, speed: it.pressure / dish.mass }
  })

  knocks.filter(knock => knock.speed > 6.0).max_by(knock => knock.speed)
}

fn Contact.is_touching(self) -> Bool { @pressure > 0.0 or @gap < hairbreadth }

fn Contact.impulse(self) -> Vector { @normal * @pressure + @normal.left() * @rub }

// Any dish might be knocked to the speed of the fastest, in the course of the tick.
fn margin_for(dishes: [Dish]) -> F64 {
  fastest = dishes.map(it => it.velocity.length() + it.spin.abs() * it.reach()).max() else 0.0
  0.4 + 1.5 * fastest * tick
}

fn find_contacts(dishes: [Dish], margin: F64) -> List<Contact> {
  edges = dishes.map(dish => dish.outline.edges())
  var found = List<Contact>()
  for index, dish in dishes {
    corners = dish.outline.corners()
    find_with_sink(edit found, index, corners, margin)
    for other in 0..dishes.size {
      if other == index or not dish.is_near(dishes[other], margin) { continue }
      find_between(edit found, index, corners, other, edges[other], margin)
    }
  }

  found
}

// The floor and the two sides, each as its normal and its distance from the origin.
const sink_walls = [(vec(0.0, 1.0), 0.0), (vec(1.0, 0.0), room.side), (vec(-1.0, 0.0), room.side)]

fn find_with_sink(edit found: List<Contact>, dish: Int, corners: [Vector], margin: F64) {
  for corner, point in corners {
    for edge, (normal, distance) in sink_walls {
      gap = point.dot(normal) + distance - wall_radius
      if gap >= margin { continue }
      found.push(Contact { touch: Touch { dish, corner, other: none, edge }, point, normal, gap })
    }
  }
}

fn find_between(
  edit found: List<Contact>,
  dish: Int,
  corners: [Vector],
  other: Int,
  edges: [Edge],
  margin: F64,
) {
  for edge, wall in edges {
    for corner, point in corners {
      if not wall.is_near(point, 2.0 * wall_radius + margin) { continue }
      apart = point - nearest_on_edge(wall.from, wall.to, point)
      gap = apart.length() - 2.0 * wall_radius
      if gap >= margin { continue }
      found.push(Contact {
        touch: Touch { dish, corner, other, edge },
        point,
        normal: apart.unit(),
        gap,
      })
    }
  }
}

fn Contact.relax(edit self, edit dishes: [Dish]) {
  // A gap may close within the tick, and an overlap is eased apart over several.
  allowed = if @gap > 0.0 { @gap / tick } else { min(@gap + slack, 0.0) * 0.2 / tick }
  closing = -@speed_along(dishes, @normal)
  if @pressure == 0.0 and closing <= allowed { return }

  excess = closing - allowed - softness * @pressure
  pressure = max(@pressure + excess / (@give(dishes, @normal) + softness), 0.0)
  @apply(edit dishes, @normal * (pressure - @pressure))
  @pressure = pressure

  along = @normal.left()
  to_stop = @rub - @speed_along(dishes, along) / @give(dishes, along)
  rub = to_stop.clamp(-friction * pressure, friction * pressure)
  @apply(edit dishes, along * (rub - @rub))
  @rub = rub
}

fn Contact.speed_along(self, dishes: [Dish], direction: Vector) -> F64 {
  own = dishes[@touch.dish].velocity_at(@point).dot(direction)
  own - dishes[@touch.other else return own].velocity_at(@point).dot(direction)
}

fn Contact.give(self, dishes: [Dish], direction: Vector) -> F64 {
  own = dishes[@touch.dish].give(@point, direction)
  own + dishes[@touch.other else return own].give(@point, direction)
}

fn Contact.apply(self, edit dishes: [Dish], impulse: Vector) {
  dishes[@touch.dish].push(impulse, @point)
  if @touch.other is some(other) { dishes[other].push(-impulse, @point) }
}
