// Marks that show what the pointer is on, and which dish is chosen.
import browser
import ../hand { Grip }
import ../sink { Sink }
import ../targets { Target }
import ../vector { Vector, vec }
import ./dishes { trace_walls }
import ./picture { Pen, disc, line, stroke, trace_circle }

const glow = "#fffbe0d0"
const ink = "#27474d"

// This goes behind the walls.
pub fn paint_glow(pen: Pen, sink: Sink, dish: Int) {
  trace_walls(pen, sink.dishes[dish])
  stroke(pen, glow, if sink.hand is none { 1.35 } else { 1.6 })
}

pub fn paint_target(pen: Pen, sink: Sink, target: Target) {
  match target {
    :dish(grip) => paint_grip(pen, sink, grip)
    :faucet => for way in [-1.0, 1.0] {
      chevron(pen, sink.plumbing.spout() + vec(3.2 * way, 1.3), vec(way, 0.0), 0.8)
    }
    :lever => ring(pen, sink.plumbing.lever_tip(), 2.0)
    :plug => ring(pen, sink.plumbing.plug(), 3.4)
  }
}

// The lips of a dish are marked even when the pointer is on its body, to show that they can be
// pressed.
fn paint_grip(pen: Pen, sink: Sink, grip: Grip) {
  dish = sink.dishes.get(grip.dish) else return
  if grip.hold == :body and sink.hand is not none { return }
  for lip in [Grip { ..grip, hold: :left_lip }, Grip { ..grip, hold: :right_lip }] {
    if grip.hold != :body and lip != grip { continue }
    (point, size) = (lip.point(dish), if lip == grip { 1.5 } else { 0.85 })
    disc(pen, point, size, glow)
    stroke(pen, ink, 0.14)
    chevron(pen, point - vec(0.0, 0.25 * size), vec(0.0, -1.0), 0.42 * size)
  }
}

fn chevron(pen: Pen, tip: Vector, direction: Vector, size: F64) {
  (back, side) = (tip - direction * size, direction.left() * size)
  line(pen, [back + side, tip, back - side], ink, 0.4 * size)
}

fn ring(pen: Pen, center: Vector, radius: F64) {
  pen.begin_path()
  trace_circle(pen, center, radius)
  stroke(pen, glow, 0.7)
  stroke(pen, ink, 0.16)
}
