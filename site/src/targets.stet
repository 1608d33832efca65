// The things in the picture that a pointer can take hold of.
import ./hand { Grip, grip_at }
import ./plumbing { lever_pivot }
import ./polygon { nearest_on_edge }
import ./sink { Sink }
import ./vector { Vector, vec }
import ./room

pub type Target = dish(Grip) | faucet | lever | plug

// `radius` is how far off the pointer may be. Dishes are in front of the plumbing, so they come
// first.
pub fn target_at(sink: Sink, point: Vector, radius: F64) -> Target? {
  if grip_at(point, radius, sink.dishes, sink.survey) is some(grip) { return :dish(grip) }

  plumbing = sink.plumbing
  crown = vec(0.0, room.spout_height + 5.5)
  bend = crown + vec(plumbing.spout_x, 0.0)
  parts: List<(Target, Vector, Vector)> = [
    (:lever, lever_pivot, plumbing.lever_tip()),
    (:plug, plumbing.plug() - vec(1.5, 0.0), plumbing.plug() + vec(1.5, 0.0)),
    (:faucet, plumbing.spout(), bend),
    (:faucet, vec(0.0, room.counter), crown),
    (:faucet, crown, bend),
  ]

  for (target, from, to) in parts {
    if (nearest_on_edge(from, to, point) - point).length() < radius + 1.0 { return target }
  }

  none
}

pub table hint(target: Target?) -> Str {
  some(:dish(Grip { hold: :body, .. })) => "Drag to carry it. Scroll, or press Q and E, to turn it as you go."
  some(:dish(_))                        => "Hold to press on this rim, or drag to pull it about."
  some(:faucet)                         => "Drag to swing the faucet."
  some(:lever)                          => "Drag the lever up for more water, or click to turn it on and off."
  some(:plug)                           => "Click to pull the plug, or to put it back."
  none                                  => "Drag a dish to carry it, hold a rim to press it under, or swing the faucet."
}
