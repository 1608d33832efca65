// The state of the page's one sink, and the things that a player can do to it.
import ./checklist
import ./dish { Dish }
import ./hand { Grip }
import ./instant { Instant, Move }
import ./keeping
import ./room { tick }
import ./scenes { Scene }
import ./snapshot { Snapshot }
import ./sound
import ./timeline { Timeline }
import ./topping_up { Refusal }
import ./vector { Vector, vec }

var timeline = Timeline(Instant(Scene.after_lunch.sink()), false)

pub live sink = @timeline.shown.sink
pub live froth = @timeline.shown.froth
pub live chosen = @timeline.shown.chosen()
pub live is_linked = @timeline.shown.is_linked
pub live is_paused = @timeline.is_paused
pub live tenths_back = @timeline.tenths_back
pub live reach = @timeline.reach()

// Time that has passed, but that doesn't yet add up to a tick.
var spare_seconds = 0.0

pub fn advance(seconds: F64) {
  // A tab that's only left running never takes over.
  claim never uses keeping.take_over

  if @is_paused { return }
  @spare_seconds += seconds
  while @spare_seconds >= tick {
    @spare_seconds -= tick
    outcome = @timeline.step() else return
    sound.hear(outcome.news, outcome.burst)
    for feat in outcome.feats { checklist.award(feat) }
  }
}

// Shows a sink with nothing to wind back to.
pub fn open(instant: Instant, is_paused: Bool) { @timeline = Timeline(instant, is_paused) }

pub fn snapshot() -> Snapshot { @timeline.shown.snapshot() }

pub fn pause() { wind_to(@tenths_back) }

pub fn wind_to(tenths: Int) {
  before = (@is_paused, @tenths_back)
  @timeline.wind_to(tenths)
  sound.hush()
  if (@is_paused, @tenths_back) != before { keeping.take_over() }
}

pub fn play_on() {
  @timeline.play_on()
  keeping.take_over()
}

fn make(move: Move) {
  claim keeping.take_over called or Instant.takes_over(move: move) returned false

  takes_over = @timeline.shown.takes_over(move)
  @timeline.make(move)
  if takes_over { keeping.take_over() }
}

pub fn start(scene: Scene) { make(:start(scene)) }
pub fn set_tap(percent: Int) { make(:set_tap(percent.clamp(0, 100))) }

pub fn toggle_tap() {
  set_tap(if @sink.plumbing.tap == 0 { 50 } else { 0 })
}

pub fn swing_faucet(x: F64) { make(:swing_faucet(x)) }
pub fn toggle_plug() { make(:toggle_plug) }
pub fn add(dish: Dish) { make(:add(dish)) }
pub fn grab(grip: Grip) { make(:grab(grip)) }
pub fn move_hand(target: Vector) { make(:move_hand(target)) }
pub fn turn_hand(angle: F64) { make(:turn_hand(angle)) }

// Why a dish is let go. An interruption, such as a phone call, is none of the player's doing.
pub type Cause = player | interruption

// Only pointer.let_go calls this, since any drag has to end too.
pub fn empty_hand(cause: Cause) {
  claim if cause == :player { make called } else { keeping.take_over never called }

  if cause == :player { make(:let_go) } else { @timeline.make(:let_go) }
}

pub fn choose_next() {
  if @chosen is some(index) { make(:choose((index + 1) % @sink.dishes.size)) }
}

pub fn top_up_chosen() -> Refusal? {
  refusal = @timeline.top_up()
  if refusal is none { keeping.take_over() }
  refusal
}

pub fn remove_chosen() {
  if @chosen is some(index) { make(:remove(index)) }
}

// Takes the chosen dish by its body, where it is, unless it's held that way already.
pub fn hold_chosen() {
  grip = Grip { dish: @chosen else return, hold: :body }
  if @sink.hand?.grip != grip { grab(grip) }
}

// Raises the chosen dish clear of the sink.
pub fn lift_chosen() {
  dish = @sink.dishes[@chosen else return]
  height = room.counter + 0.5 * dish.reach() + 3.0
  target = vec(dish.position.x, height)
  hold_chosen()
  move_hand(target)
}
