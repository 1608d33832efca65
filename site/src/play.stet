// The state of the page's one sink, and the things that a player can do to it.
import ./dish { Dish }
import ./hand { Grip }
import ./room { tick }
import ./scenes { Scene }
import ./vector { Vector }

pub var sink = Scene.after_lunch.sink()

// Time that has passed, but that doesn't yet add up to a tick.
var spare_seconds = 0.0

pub fn advance(seconds: F64) {
  @spare_seconds += seconds
  while @spare_seconds >= tick {
    @spare_seconds -= tick
    @sink.step()
  }
}

pub fn start(scene: Scene) { @sink = scene.sink() }

pub fn set_tap(percent: Int) { @sink.plumbing.tap = percent.clamp(0, 100) }

pub fn toggle_tap() {
  set_tap(if @sink.plumbing.tap == 0 { 50 } else { 0 })
}

pub fn swing_faucet(x: F64) { @sink.plumbing.swing_to(x) }
pub fn toggle_plug() { @sink.plumbing.is_plugged = not @sink.plumbing.is_plugged }

pub fn add(dish: Dish) { @sink.add(dish) }

pub fn grab(grip: Grip) { @sink.grab(grip) }
pub fn move_hand(target: Vector) { @sink.move_hand(target) }
pub fn turn_hand(angle: F64) { @sink.turn_hand(angle) }
pub fn let_go() { @sink.let_go() }
