// Everything that moves, from back to front.
import browser
import ../froth { Froth }
import ../sink { Sink }
import ../targets { Target }
import ./dishes
import ./fittings
import ./foam
import ./highlight
import ./picture { Pen }
import ./pools

pub fn paint(pen: Pen, sink: Sink, froth: Froth, chosen: Int?, target: Target?) {
  picture.begin(pen)
  fittings.paint_faucet(pen, sink.plumbing)
  pools.paint_draining(pen, sink)
  pools.paint_sink_water(pen, sink, froth.ripples)
  fittings.paint_plug(pen, sink.plumbing)
  order = sink.survey.outermost_first()
  for place, index in order {
    // In a ring of dishes, one guest has to come before its host, which mustn't cover it.
    pen.save()
    for earlier in order[..place] {
      if sink.survey.hosts[earlier].has(index) {
        picture.keep_out_of(pen, [sink.dishes[earlier].outline.hull])
      }
    }

    dishes.paint_inside(pen, sink.dishes[index])
    pen.restore()
    pools.paint_puddle(pen, sink, index)
    pools.paint_pouring(pen, sink, index)
  }

  if chosen is some(index) { highlight.paint_glow(pen, sink, index) }
  for dish in sink.dishes { dishes.paint_walls(pen, dish) }
  pools.paint_streams(pen, sink.water.falling)
  foam.paint(pen, froth, sink.survey.sink_level())
  if target is some(it) { highlight.paint_target(pen, sink, it) }
}
