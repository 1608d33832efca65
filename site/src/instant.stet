// All that there is to one moment of play. It changes only by a tick or by one of the player's
// moves, so the same ticks and moves always lead to the same moment.
import ./dish { Dish }
import ./feats { Feat, Judge }
import ./froth { Froth }
import ./hand { Grip }
import ./inspection { holds_together }
import ./news { News }
import ./plumbing { TapSetting }
import ./scenes { Scene }
import ./sink { Sink }
import ./snapshot { Snapshot }
import ./vector { Vector }

pub type Move =
  | start(Scene)
  | set_tap(TapSetting)
  | swing_faucet(F64)
  | toggle_plug
  | top_up(Int)
  | add(Dish)
  | remove(Int)
  | grab(Grip)
  | move_hand(Vector)
  | turn_hand(F64)
  | let_go
  | choose(Int)

// Whether a move ends a pause. The others only choose a dish, or work a hand that's already holding
// one.
pub fn Move.ends_pause(self) -> Bool {
  self is not :move_hand(_) | :turn_hand(_) | :let_go | :choose(_)
}

pub type Instant {
  pub readonly sink: Sink,
  pub readonly froth: Froth,
  pub readonly judge: Judge = Judge(),
  // The dish that was touched last. If that one has gone, the newest takes its place.
  pub readonly last_touched: Int = 0,
  // Whether the sink came by a link, however much it has been played in since.
  pub readonly is_linked: Bool = false,
}

// What a tick brought. `burst` has the radius of each bubble that burst.
pub data Outcome { news: News, burst: List<F64>, feats: List<Feat> }

pub fn Instant.new(take sink: Sink) -> Instant { Instant { froth: Froth(sink), sink } }

pub fn Instant.snapshot(self) -> Snapshot {
  Snapshot { ..Snapshot(@sink), last_touched: @last_touched, is_linked: @is_linked }
}

// Its suds are fresh, and so is any progress toward a feat.
pub fn Instant.restored(saved: Snapshot) -> Instant? {
  sink = try saved.sink()
  if not holds_together(sink) { return none }
  Instant { ..Instant(sink), last_touched: saved.last_touched, is_linked: saved.is_linked }
}

pub fn Instant.chosen(self) -> Int? {
  if @sink.dishes.is_empty() { none } else { min(@last_touched, @sink.dishes.size - 1) }
}

pub fn Instant.step(edit self) -> ignorable Outcome {
  claim @is_linked == old @is_linked
  claim if @is_linked { result.feats.is_empty() }

  news = @sink.step()
  feats: List<Feat> = if @is_linked { [] } else { @judge.watch(@sink, news) }
  Outcome { burst: @froth.step(@sink, news), feats, news }
}

// Whether a move makes its tab the one whose sink is kept. Working the hand does, if it holds a
// dish.
pub fn Instant.takes_over(self, move: Move) -> Bool {
  move.ends_pause() or (@sink.hand is not none and move is not :choose(_))
}

pub fn Instant.make(edit self, move: Move) {
  claim old @takes_over(move) or identical(@sink, old @sink)
  claim @is_linked == (old @is_linked and move is not :start(_))

  match move {
    :start(scene) => self = Instant(scene.sink())
    :set_tap(setting) => @sink.plumbing.tap = setting
    :swing_faucet(x) => @sink.plumbing.swing_to(x)
    :toggle_plug => @sink.plumbing.is_plugged = not @sink.plumbing.is_plugged
    :top_up(index) => @sink.top_up(index)
    :add(dish) => {
      @sink.add(dish)
      @last_touched = @sink.hand?.grip.dish else (@sink.dishes.size - 1)
    }
    :remove(index) => @sink.remove(index)
    :grab(grip) => {
      @sink.grab(grip)
      @last_touched = grip.dish
    }
    :move_hand(target) => @sink.move_hand(target)
    :turn_hand(angle) => @sink.turn_hand(angle)
    :let_go => @sink.let_go()
    :choose(index) => @last_touched = index
  }
}
