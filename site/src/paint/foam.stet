// Suds, bubbles and spray. Each layer is one path, since there are hundreds of circles.
import browser
import ../froth { Froth, Sud }
import ../vector { Vector, vec }
import ./picture { Pen, fill, stroke, trace_circle }

pub fn paint(pen: Pen, froth: Froth, level: F64) {
  bubbles = froth.bubbles.map(bubble => (bubble.position, bubble.radius))
  trace_all(pen, bubbles)
  fill(pen, "#e6f9ff70")
  stroke(pen, "#ffffffd0", 0.12)
  paint_glints(pen, bubbles)

  suds = froth.suds.map(
    sud => (vec(sud.x, level + froth.ripples.height_at(sud.x) + sud.lift), size_of(sud))
  )
  for layer in suds.chunks(60) {
    trace_all(pen, layer)
    stroke(pen, "#8fb9cc90", 0.16)
    fill(pen, "#f7fdffd8")
  }

  trace_all(pen, froth.spray.map(speck => (speck.position, 0.16)))
  fill(pen, "#e6f9ff")
}

// A sud swells when it's new, and shrinks away at the end.
fn size_of(sud: Sud) -> F64 { sud.radius * min(min(0.3 + 3.0 * sud.age, sud.life), 1.0) }

fn trace_all(pen: Pen, circles: [(Vector, F64)]) {
  pen.begin_path()
  for (center, radius) in circles { trace_circle(pen, center, radius) }
}

fn paint_glints(pen: Pen, circles: [(Vector, F64)]) {
  trace_all(
    pen,
    circles.map(((center, radius)) => (center + vec(-0.35, 0.4) * radius, 0.2 * radius)),
  )
  fill(pen, "#ffffff")
}
