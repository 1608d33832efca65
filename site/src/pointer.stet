// Turns the presses and moves of a mouse or of fingers into things done to the sink.
import ./hand { Grip }
import ./paint/picture
import ./play { Cause }
import ./plumbing { setting_toward }
import ./targets { Target, target_at }
import ./vector { Vector }

// A pointer that has strayed less than this many centimeters is still only pressing.
const steady_distance = 0.8

data Drag {
  pointer: Int,
  target: Target,
  start: Vector,
  // From the pointer to the point that it's moving.
  offset: Vector,
  latest: Vector,
  has_moved: Bool = false,
}

// A second finger turns the dish that the first is carrying, by circling round it.
data Twist { pointer: Int, latest: Vector }

var drag: Drag? = none
var twist: Twist? = none
var hover_point: Vector? = none

pub live is_dragging = @drag is not none

// What's held, or else what a click would take. Dishes drift, so that can change under a still
// mouse.
pub live target: Target? = if @drag is some(drag) {
  drag.target
} else if @hover_point is some(point) {
  target_at(play.sink, point, mouse_radius)
} else {
  none
}

const mouse_radius = 1.6
const finger_radius = 2.6

fn point_of(event: PointerEvent) -> Vector {
  picture.point_at(event.x / event.width, event.y / event.height)
}

pub fn press(event: PointerEvent) {
  point = point_of(event)
  if @drag is some(drag) {
    if event.id != drag.pointer { @twist = Twist { pointer: event.id, latest: point } }
    return
  }

  if event.button != 0 { return }
  let_go(:player)
  pressed =
    target_at(play.sink, point, if event.touch { finger_radius } else { mouse_radius }) else return
  begin_drag(event.id, pressed, point)
}

// Starts carrying a dish that has just been brought in, by its middle.
pub fn carry(pointer: Int, dish: Int, point: Vector) {
  begin_drag(pointer, :dish(Grip { dish, hold: :body }), play.sink.dishes[dish].position)
  follow(pointer, point)
}

fn begin_drag(pointer: Int, pressed: Target, point: Vector) {
  handle = match pressed {
    :dish(grip) => grip.point(play.sink.dishes[grip.dish])
    :faucet => play.sink.plumbing.spout()
    :lever | :plug => point
  }

  @drag = Drag { pointer, target: pressed, start: point, offset: handle - point, latest: point }
  if pressed is :dish(grip) { play.grab(grip) }
  if pressed is :plug { play.toggle_plug() }
}

pub fn move(event: PointerEvent) {
  point = point_of(event)
  @hover_point = if event.touch { none } else { point }
  follow(event.id, point)
}

pub fn follow(pointer: Int, point: Vector) {
  edit held = @drag else return
  if edit @twist is some(second) and second.pointer == pointer {
    (before, after) = (second.latest - held.latest, point - held.latest)
    second.latest = point
    play.turn_hand(before.cross(after).atan2(before.dot(after)))
    return
  }

  if pointer != held.pointer { return }
  held.latest = point
  if (point - held.start).length() > steady_distance { held.has_moved = true }
  if not held.has_moved { return }
  match held.target {
    :dish(_) => play.move_hand(point + held.offset)
    :faucet => play.swing_faucet(point.x + held.offset.x)
    :lever => play.set_tap(setting_toward(point))
    :plug => return
  }
}

// A button or a finger has come up, or the browser has cut its press short.
pub fn end_press(event: PointerEvent, cause: Cause) {
  if @twist?.pointer == event.id { @twist = none }
  held = @drag else return
  if held.pointer != event.id { return }
  if cause == :player and held.target == :lever and not held.has_moved { play.toggle_tap() }
  let_go(cause)
}

pub fn leave() { @hover_point = none }

pub fn scroll(event: PointerEvent) {
  if play.sink.hand is none { return }
  event.prevent_default()
  play.turn_hand((-0.003 * event.dy).clamp(-0.3, 0.3))
}

// The one way to let go. It ends any drag, and empties the hand, however that came by its dish.
pub fn let_go(cause: Cause) {
  @drag = none
  @twist = none
  play.empty_hand(cause)
}

// A button that's let go in another window is never reported.
task let_go_on_blur {
  loop {
    await Window.wait_for(["blur"])
    if @drag is not none { let_go(:interruption) }
  }
}
