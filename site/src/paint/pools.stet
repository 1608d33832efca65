// Standing water and falling water.
import browser
import math { pi }
import ../basin { Basin }
import ../dish { Dish }
import ../polygon
import ../room { area_of, side, tick }
import ../sink { Sink }
import ../vector { Vector, vec }
import ../water { Drop }
import ./picture { Pen, blend, disc, line, trace_line }

const surface_color = "#eafcffe0"
const stream_color = "#6cc4e4"

pub fn paint_sink_water(pen: Pen, sink: Sink) {
  if sink.water.in_sink == 0 { return }
  level = sink.survey.sink_level()
  surface = [vec(-side, level), vec(side, level)]
  pen.save()
  keep_out_of_glasses(pen, sink.survey.sink, sink.dishes)
  pen.begin_path()
  trace_line(pen, surface + [vec(side, 0.0), vec(-side, 0.0)])
  pen.fill_style = blend(pen, vec(0.0, level), vec(0.0, level - 24.0), ["#3db4dca6", "#0f6f9fd0"])
  pen.fill()
  line(pen, surface, surface_color, min(0.25, level))
  pen.restore()
}

pub fn paint_puddle(pen: Pen, sink: Sink, index: Int) {
  if sink.water.in_dishes[index] == 0 { return }
  puddle = sink.survey.puddles[index]
  wet = polygon.clip_under(puddle.outline, puddle.surface)
  pen.save()
  keep_out_of_glasses(pen, puddle, sink.dishes)
  pen.begin_path()
  trace_line(pen, wet)
  pen.fill_style = "#2aa5d4b0"
  pen.fill()
  if not sink.is_drowned(index) {
    line(pen, wet.filter(point => puddle.surface.depth_of(point) < 1e-6), surface_color, 0.2)
  }

  pen.restore()
}

// Other dishes are painted over the water that they displace, but a glass can be seen through.
fn keep_out_of_glasses(pen: Pen, basin: Basin, dishes: [Dish]) {
  glasses = basin.guests.filter(guest => dishes[guest.dish].kind == :glass)
  if glasses.is_empty() { return }
  pen.begin_path()
  pen.rect(-100, -100, 200, 200)
  for glass in glasses { trace_line(pen, glass.hull) }
  pen.clip(:evenodd)
}

// Each drop is a streak as long as it travels in a tick or two, so a steady flow joins up, and
// narrows as it speeds up.
pub fn paint_streams(pen: Pen, drops: [Drop]) {
  for drop in drops {
    (position, velocity) = (drop.flight.position, drop.flight.velocity)
    area = area_of(drop.amount)
    if area > 12.0 {
      disc(pen, position, (area / pi).sqrt(), "#2aa5d4b0")
    } else if area > 0.0005 {
      thickness = 1.1 * (area / (max(velocity.length(), 40.0) * tick)).sqrt()
      line(
        pen,
        [position, position - velocity * min(1.5 * tick, drop.flight.age)],
        stream_color,
        thickness,
      )
    }
  }
}
