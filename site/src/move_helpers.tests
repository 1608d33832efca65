import math { pi }
import random
import ./hand { Grip, Hold }
import ./instant { Instant, Move }
import ./placing { set_down }
import ./scenes { Scene }
import ./shapes { Kind }
import ./vector { vec }

pub fn any_move(instant: Instant, edit rng: random.Rng) -> Move {
  count = instant.sink.dishes.size
  match rng.below(16) {
    0 if rng.chance(0.3) => :start(Scene.all[rng.below(4)])
    1 => :set_tap(rng.below(101))
    2 => :swing_faucet(80.0 * rng.float() - 40.0)
    3 => :toggle_plug
    4 | 5 => :add(
      set_down(instant.sink, Kind.all[rng.below(6)], pi * F64(rng.below(2))) else return :let_go
    )
    6 if count > 0 => :remove(rng.below(count))
    7..=9 if count > 0 => :grab(Grip { dish: rng.below(count), hold: Hold.all[rng.below(3)] })
    10..=12 => :move_hand(vec(80.0 * rng.float() - 40.0, 50.0 * rng.float()))
    13 => :turn_hand(6.0 * rng.float() - 3.0)
    14 if count > 0 => :choose(rng.below(count))
    else => :let_go
  }
}
