// Standing water and falling water.
import browser
import math { pi }
import ../polygon
import ../ripples { Ripples }
import ../room { area_of, side, tick }
import ../sink { Sink }
import ../vector { Vector, vec }
import ../water { Drop }
import ./kitchen { overflow_pipe }
import ./picture { Pen, blend, box, disc, fill, keep_out_of, line, trace_line }

const surface_color = "#eafcffe0"
const stream_color = "#6cc4e4"

pub fn paint_sink_water(pen: Pen, sink: Sink, ripples: Ripples) {
  if sink.water.in_sink == 0 { return }
  level = sink.survey.sink_level()

  // Shallow water can't have tall ripples.
  calm = min(level / 2.0, 1.0)
  surface =
    List.filled_by(ripples.heights.size, i => vec(F64(i) - side, level + calm * ripples.heights[i]))
  pen.save()

  // Other dishes are painted over the water that they displace, but a glass can be seen through.
  glasses = sink.survey.sink.guests.filter(guest => sink.dishes[guest.dish].kind == :glass)
  keep_out_of(pen, glasses.map(guest => guest.hull))
  pen.begin_path()
  trace_line(pen, surface + [vec(side, 0.0), vec(-side, 0.0)])
  pen.fill_style = blend(pen, vec(0.0, level), vec(0.0, level - 24.0), ["#3db4dca6", "#0f6f9fd0"])
  pen.fill()
  line(pen, surface, surface_color, min(0.25, level))
  pen.restore()
}

// The water in the pipes, for as long as there's any going down them.
pub fn paint_draining(pen: Pen, sink: Sink) {
  spilling = sink.survey.sink_level() - room.overflow
  if spilling > 0.01 {
    line(pen, overflow_pipe + [vec(0.0, -9.0)], stream_color, min(0.25 + spilling, 0.7))
  }

  if not sink.plumbing.is_plugged and sink.water.in_sink > 0 {
    width = min(0.6 + sink.survey.sink_level(), 3.4)
    box(pen, vec(-width / 2.0, -9.0), vec(width, 9.0), "#3b93bd")
  }
}

pub fn paint_puddle(pen: Pen, sink: Sink, index: Int) {
  if sink.water.in_dishes[index] == 0 { return }
  puddle = sink.survey.puddles[index]
  wet = polygon.clip_under(puddle.outline, puddle.surface)
  pen.save()
  keep_out_of(pen, puddle.guests.map(guest => guest.hull))
  pen.begin_path()
  trace_line(pen, wet)
  pen.fill_style = "#2aa5d4b0"
  pen.fill()
  if not sink.is_drowned(index) {
    line(pen, wet.filter(point => puddle.surface.depth_of(point) < 1e-6), surface_color, 0.2)
  }

  pen.restore()
}

// The curve of water that joins a puddle to the stream that's pouring from it.
pub fn paint_pouring(pen: Pen, sink: Sink, index: Int) {
  if not sink.survey.partitions[index].is_empty() { return }
  (mouth, dish) = (sink.mouth(index), sink.dishes[index])
  (head, height) =
    (mouth.rim.inside - mouth.rim.lower_lip, mouth.rim.upper_lip - mouth.rim.lower_lip)
  if mouth.is_awash() or not 0.1 < head < height or dish.facing().y < -0.5 { return }

  crest = mouth.lower_lip + (mouth.upper_lip - mouth.lower_lip) * (head / height)
  spout = mouth.spout(dish).position
  outer = spout + vec((0.45 * head.sqrt() + 0.12 * head).copysign(dish.facing().x), -0.4 * head)
  pen.begin_path()
  trace_line(pen, [spout, mouth.lower_lip, crest])
  pen.quadratic_curve_to(outer.x, crest.y, outer.x, outer.y)
  fill(pen, stream_color)
}

// Each drop is a streak as long as it travels in a tick or two, so a steady flow joins up, and
// narrows as it speeds up.
pub fn paint_streams(pen: Pen, drops: [Drop]) {
  for drop in drops {
    (position, velocity) = (drop.flight.position, drop.flight.velocity)
    area = area_of(drop.amount)
    if area > 12.0 {
      disc(pen, position, (area / pi).sqrt(), "#2aa5d4b0")
    } else if area > 0.0005 {
      thickness = 1.1 * (area / (max(velocity.length(), 40.0) * tick)).sqrt()
      line(
        pen,
        [position, position - velocity * min(1.5 * tick, drop.flight.age)],
        stream_color,
        thickness,
      )
    }
  }
}
