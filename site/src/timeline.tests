import math { pi }
import random
import ./feats { Feat }
import ./hand { Grip }
import ./helpers { ticks_in, words_for }
import ./move_helpers { any_move }
import ./scenes { Scene }
import ./vector { vec }

fn playing(scene: Scene) -> Timeline { Timeline(Instant(scene.sink()), false) }

// Returns the feats that were won.
fn run(edit timeline: Timeline, seconds: F64) -> ignorable List<Feat> {
  var feats = List<Feat>()
  for _ in 0..ticks_in(seconds) { feats.extend(timeline.step()?.feats else []) }
  feats
}

fn is_same(a: Instant, b: Instant) -> Bool {
  (a.sink, a.judge, a.last_touched) == (b.sink, b.judge, b.last_touched)
    and (a.froth.suds, a.froth.bubbles) == (b.froth.suds, b.froth.bubbles)
    and (a.froth.spray, a.froth.ripples) == (b.froth.spray, b.froth.ripples)
}

// Pausing and winding, done the slow way: with a copy of the moment after every tick.
data Model {
  past: List<Instant>,
  latest: Instant,
  shown: Instant,
  back: Int = 0,
  is_paused: Bool = false,
}

fn Model.tick(edit self) {
  if @is_paused { return }
  @shown.step()
  @past.push(@shown)
}

fn Model.position(self) -> Int { max(@past.size - 1 - 12 * @back, 0) }

fn Model.play_on(edit self) {
  @past.truncate(@position() + 1)
  @back = 0
  @is_paused = false
}

fn Model.make(edit self, move: Move) {
  if move is :start(_)
      | :add(_)
      | :grab(_)
      | :remove(_)
      | :set_tap(_)
      | :swing_faucet(_)
      | :toggle_plug
      | :top_up(_) {
    @play_on()
  }

  @shown.make(move)
}

// A press that's refused changes nothing.
fn Model.top_up(edit self) -> Refusal? {
  index = @shown.chosen() else return :no_dish
  reason = refusal(@shown.sink, index)
  if reason is none { @make(:top_up(index)) }
  reason
}

fn Model.wind_to(edit self, back: Int) {
  @is_paused = true
  if back != @back {
    if @back == 0 { @latest = @shown }
    @back = back
    @shown = if back == 0 { @latest } else { @past[@position()] }
  }

  @shown.make(:let_go)
}

fn check_game(seed: Int, tops_up: Bool) {
  var rng = random.new(seed), timeline = playing(Scene.all[rng.below(4)]), windings = 0
  var model = Model { past: [timeline.shown], latest: timeline.shown, shown: timeline.shown }
  for _ in 0..300 {
    match rng.below(12) {
      0 | 1 => {
        back = rng.below(min(timeline.reach(), if rng.chance(0.9) { 4 } else { 40 }) + 1)
        timeline.wind_to(back)
        model.wind_to(back)
        if back > 0 { windings += 1 }
      }
      2 => {
        timeline.play_on()
        model.play_on()
      }
      3..=6 => for _ in 0..rng.below(50) {
        timeline.step()
        model.tick()
      }
      7 | 8 if tops_up => expect timeline.top_up() == model.top_up()
      else => {
        move = any_move(model.shown, edit rng)
        timeline.make(move)
        model.make(move)
      }
    }

    expect is_same(timeline.shown, model.shown) and timeline.is_paused == model.is_paused
    expect timeline.tenths_back == model.back and 12 * timeline.reach() >= model.past.size - 1
    expect timeline.reach() <= max((model.past.size + 10) / 12, 1)
  }

  expect windings > 10
}

test "whatever is played, paused and wound, the moment shown is the one that a copy would give" {
  set_time_limit(300s)
  check_game(each(0..12), tops_up: false)
}

test "the moment shown is the one that a copy would give, in games with top-ups too" {
  set_time_limit(300s)
  check_game(each(12..16), tops_up: true)
}

test "a moment goes on just as it would have, had the dish been let go then" {
  var timeline = playing(:after_lunch)
  timeline.make(:grab(Grip { dish: each(0..4), hold: :left_lip }))
  run(edit timeline, 0.725)
  var left_alone = copy timeline.shown
  left_alone.make(:let_go)
  for _ in 0..ticks_in(3.0) { left_alone.step() }

  run(edit timeline, 1.3)
  timeline.make(:start(:empty))
  run(edit timeline, 1.0)
  timeline.wind_to(23)
  timeline.play_on()
  run(edit timeline, 3.0)
  expect is_same(timeline.shown, left_alone)
}

test "low tide comes in the same way twice, and only a minute of it is kept" {
  set_time_limit(120s)
  var timeline = playing(:low_tide)
  run(edit timeline, 30.0)
  first_time = copy timeline.shown
  sink = first_time.sink
  expect sink.water.from_tap == 9_601_200
  expect words_for(sink)
    == ["Afloat in the sink", "Resting in the pan", "Afloat in the sink", "Afloat in the sink"]

  timeline.wind_to(200)
  expect timeline.shown.sink.water.from_tap == 3_200_400
  timeline.play_on()
  run(edit timeline, 20.0)
  expect is_same(timeline.shown, first_time)

  run(edit timeline, 60.0)
  timeline.wind_to(9999)
  expect timeline.tenths_back == 600 and is_same(timeline.shown, first_time)
}

test "a whole minute is in reach, whichever tick the pause comes at" {
  set_time_limit(120s)
  var timeline = playing(:empty)
  timeline.make(:set_tap(3))
  run(edit timeline, 61.0)
  for _ in 0..31 {
    timeline.step()
    latest = timeline.shown.sink.water.from_tap
    timeline.wind_to(601)
    expect latest - timeline.shown.sink.water.from_tap == 60 * 3 * 8000
    expect timeline.stretches.size <= 241
    timeline.wind_to(-1)
    timeline.play_on()
  }
}

test "the very first move can be taken back, however soon" {
  var timeline = Timeline(Instant(Scene.last_orders.sink()), true)
  timeline.wind_to(10)
  expect timeline.reach() == 0
  timeline.make(:start(:empty))
  for _ in 0..each(0, 1, 13) { timeline.step() }
  timeline.wind_to(10)
  expect timeline.shown.sink == Scene.last_orders.sink()
}

test "a burp that was wound back doesn't count toward a feat" {
  var timeline = playing(:last_orders)
  run(edit timeline, 1.0)
  timeline.make(:grab(Grip { dish: 1, hold: :body }))
  timeline.make(:move_hand(vec(-13.0, 8.0)))
  run(edit timeline, 0.7)
  timeline.make(:turn_hand(pi))
  expect run(edit timeline, 0.8).is_empty()

  // It's one look short of the feat.
  var unwound = copy timeline
  expect run(edit unwound, 1.0) == [:burp]
  timeline.wind_to(15)
  timeline.play_on()
  expect run(edit timeline, 5.0).is_empty()
}
