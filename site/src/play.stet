// The state of the page's one sink, and the things that a player can do to it.
import ./checklist
import ./dish { Dish }
import ./feats { Judge }
import ./froth { Froth }
import ./hand { Grip }
import ./room { tick }
import ./scenes { Scene }
import ./sound
import ./vector { Vector, vec }

pub var sink = Scene.after_lunch.sink()
pub var froth = Froth(@sink)
var judge = Judge()

// The dish that was touched last. If that one has gone, the newest takes its place.
var last_touched = 0

pub live chosen: Int? = if @sink.dishes.is_empty() {
  none
} else {
  min(@last_touched, @sink.dishes.size - 1)
}

// Time that has passed, but that doesn't yet add up to a tick.
var spare_seconds = 0.0

pub fn advance(seconds: F64) {
  @spare_seconds += seconds
  while @spare_seconds >= tick {
    @spare_seconds -= tick
    news = @sink.step()
    sound.hear(news, @froth.step(@sink, news))
    for feat in @judge.watch(@sink, news) { checklist.award(feat) }
  }
}

pub fn start(scene: Scene) {
  @sink = scene.sink()
  @froth = Froth(@sink)
  @judge = Judge()
  @last_touched = 0
}

pub fn set_tap(percent: Int) { @sink.plumbing.tap = percent.clamp(0, 100) }

pub fn toggle_tap() {
  set_tap(if @sink.plumbing.tap == 0 { 50 } else { 0 })
}

pub fn swing_faucet(x: F64) { @sink.plumbing.swing_to(x) }
pub fn toggle_plug() { @sink.plumbing.is_plugged = not @sink.plumbing.is_plugged }

pub fn add(dish: Dish) {
  @sink.add(dish)
  @last_touched = @sink.hand?.grip.dish else (@sink.dishes.size - 1)
}

pub fn grab(grip: Grip) {
  @sink.grab(grip)
  @last_touched = grip.dish
}

pub fn move_hand(target: Vector) { @sink.move_hand(target) }
pub fn turn_hand(angle: F64) { @sink.turn_hand(angle) }
pub fn let_go() { @sink.let_go() }

pub fn choose_next() {
  if @chosen is some(index) { @last_touched = (index + 1) % @sink.dishes.size }
}

pub fn remove_chosen() {
  if @chosen is some(index) { @sink.remove(index) }
}

// Takes the chosen dish by its body, where it is, unless it's held that way already.
pub fn hold_chosen() {
  grip = Grip { dish: @chosen else return, hold: :body }
  if @sink.hand?.grip != grip { grab(grip) }
}

// Raises the chosen dish clear of the sink.
pub fn lift_chosen() {
  dish = @sink.dishes[@chosen else return]
  height = room.counter + 0.5 * dish.reach() + 3.0
  target = vec(dish.position.x, height)
  hold_chosen()
  move_hand(target)
}
