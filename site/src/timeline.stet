// The last minute of play, and the moment of it that's shown.
//
// A copy of every moment would take too much memory. So one is kept four times a second, with the
// moves that came after it, and any other is played again from there.
import ./instant { Instant, Move, Outcome }
import ./topping_up { Refusal, refusal }

const ticks_in_tenth = 12
const most_tenths = 600
const ticks_in_stretch = 30

// A moment, and for each tick after it, the moves that were made before that tick.
data Stretch { start: Frozen<Instant>, ticks: List<List<Move>> = [] }

pub type Timeline {
  pub readonly shown: Instant,
  pub readonly is_paused: Bool,
  pub readonly tenths_back: Int = 0,
  // The oldest is first, and all but the newest are full.
  stretches: List<Stretch>,
  // The moves that have been made since the latest tick.
  recent: List<Move> = [],
}
  // An earlier moment is only ever shown paused, and nothing is held while it's paused.
  claim 0 <= @tenths_back <= 600 and (@is_paused or @tenths_back == 0)
  claim if @is_paused { @shown.sink.hand is none }

pub fn Timeline.new(take first: Instant, is_paused: Bool) -> Timeline {
  first.make(:let_go)
  Timeline { stretches: [Stretch { start: Frozen.of(first) }], shown: first, is_paused }
}

// Advances by one tick, unless it's paused.
pub fn Timeline.step(edit self) -> ignorable Outcome? {
  claim (result is none) == old @is_paused
  claim if old @is_paused { identical(self, old self) }
  claim if old @shown.is_linked and result is some(outcome) { outcome.feats.is_empty() }

  if @is_paused { return none }
  outcome = @shown.step()
  edit newest = @stretches[@stretches.size - 1]
  newest.ticks.push(replace(edit @recent, []))
  if newest.ticks.size == ticks_in_stretch {
    @stretches.push(Stretch { start: Frozen.of(@shown) })
    if @length() - ticks_in_stretch >= most_tenths * ticks_in_tenth { @stretches.remove(0) }
  }

  outcome
}

pub fn Timeline.make(edit self, move: Move) {
  // A sink can't be changed and stay paused.
  claim if @is_paused { identical(@shown.sink, old @shown.sink) }

  if move.ends_pause() { @play_on() }
  @shown.make(move)
  if @tenths_back == 0 { @recent.push(move) }
}

// Tops up the chosen dish, or else says why not.
pub fn Timeline.top_up(edit self) -> Refusal? {
  claim if result is not none { identical(self, old self) }
  claim if result is none {
    not @is_paused
      and @shown.sink.water.from_tap == old @shown.sink.water.from_tap + 100_000
      and identical(@shown.sink.plumbing, old @shown.sink.plumbing)
      and identical(@shown.sink.hand, old @shown.sink.hand)
      and @shown.chosen() == old @shown.chosen()
  }

  // It's the chosen dish that gets the water, and never through its own bottom.
  claim if result is none {
    old @shown.chosen() is some(dish)
      and not (old @shown.sink.dishes[dish].facing().y <= 0.0)
      and (old @shown.sink.mouth(dish).is_under_water()
        or @shown.sink.water.in_dishes[dish] == old @shown.sink.water.in_dishes[dish] + 100_000)
  }

  index = @shown.chosen() else return :no_dish
  if refusal(@shown.sink, index) is some(reason) { return reason }
  @make(:top_up(index))
  none
}

// Goes on from the moment shown, and forgets the later ones.
pub fn Timeline.play_on(edit self) {
  claim not @is_paused and identical(@shown, old @shown)

  if @tenths_back > 0 {
    tick = @tick_at(@tenths_back)
    @stretches.truncate(tick / ticks_in_stretch + 1)
    @stretches[tick / ticks_in_stretch].ticks.truncate(tick % ticks_in_stretch)
    @recent = [:let_go, :choose(@shown.last_touched)]
  }

  @tenths_back = 0
  @is_paused = false
}

// How many tenths of a second it can be wound back. The very first moment is in reach even if less
// than a tenth has passed since, so that the first move can be taken back too.
pub fn Timeline.reach(self) -> Int {
  least = if @recent.any(move => move.ends_pause()) { 1 } else { 0 }
  @length().ceil_div(ticks_in_tenth).clamp(least, most_tenths)
}

// Pauses, and shows the moment that's some tenths of a second before the latest, or else the nearer
// end.
pub fn Timeline.wind_to(edit self, tenths_back: Int) {
  claim @is_paused

  @make(:let_go)
  @is_paused = true
  wanted = tenths_back.clamp(0, @reach())
  if wanted == @tenths_back { return }
  var instant = @replay_to(@tick_at(wanted))
  if wanted == 0 {
    for move in @recent { instant.make(move) }
  }

  instant.make(:let_go)
  @shown = instant
  @tenths_back = wanted
}

// Ticks are counted from the oldest moment that's kept.
fn Timeline.length(self) -> Int {
  (@stretches.size - 1) * ticks_in_stretch + @stretches[@stretches.size - 1].ticks.size
}

fn Timeline.tick_at(self, tenths_back: Int) -> Int {
  max(@length() - tenths_back * ticks_in_tenth, 0)
}

// The moment just after a tick. What happens on the way isn't heard again, and wins nothing.
fn Timeline.replay_to(self, tick: Int) -> Instant {
  stretch = @stretches[tick / ticks_in_stretch]
  var instant = copy stretch.start.value
  for moves in stretch.ticks[..tick % ticks_in_stretch] {
    for move in moves { instant.make(move) }
    instant.step()
  }

  instant
}
