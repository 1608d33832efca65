// Dishes are nested under the tap, and ducked so that their rims come and go at the surface.
import ./hand { Grip }
import ./helpers { run }
import ./placing { bring_in, set_down }
import ./scenes { Scene }
import ./shapes { Kind }
import ./sink { Sink }
import ./vector { Vector, vec }
import ./room

// One dish stands in the middle of another, and the tap has run into it for 30 seconds.
pub fn filled_nest(host: Kind, guest: Kind) -> Sink {
  var sink = Scene.empty.sink()
  sink.add(set_down(sink, host, 0.0) else panic("an empty sink has room"))
  run(edit sink, 3.0)
  sink.add(bring_in(sink, guest, 0.0, Vector {}) else panic("there's room for two"))
  run(edit sink, 3.0)
  sink.plumbing.swing_to(0.0)
  sink.plumbing.tap = 100
  run(edit sink, 30.0)
  sink
}

// A mixing bowl is picked up and lowered until it's just under water. The tap goes on running into
// the glass that stands in it.
pub fn held_under(seconds: F64) -> Sink {
  var sink = filled_nest(:mixing_bowl, :glass)
  lifted = vec(sink.dishes[0].position.x, room.counter + 0.5 * sink.dishes[0].reach() + 3.0)
  sink.grab(Grip { dish: 0, hold: :body })
  sink.move_hand(lifted)
  run(edit sink, 2.0)
  sink.move_hand(lifted - vec(0.0, 20.0))
  run(edit sink, seconds)
  sink
}
