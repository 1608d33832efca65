import random
import ./dunking_helpers { dunk, held_under, nest }
import ./helpers { run, words_for }
import ./instant { Instant }
import ./move_helpers { any_move }
import ./packing { pack, unpack }
import ./pile_helpers { crowd, flood, pile }
import ./polygon { area }
import ./scenes { Scene }
import ./standing { Standing }
import ./topping_up { refusal }

fn reopened(sink: Sink) -> Sink {
  Instant.restored(unpack(pack(Snapshot(sink), :exact)) else panic("it was just packed"))?.sink
    else panic("a sink that play gave was refused")
}

fn trapped_air(sink: Sink) -> List<F64> {
  List.filled_by(sink.dishes.size, index => Standing(sink, index).trapped_air)
}

// One tick sets what isn't saved. From then on the two are the same in every part, and so for ever.
fn check_comes_back(take sink: Sink) {
  sink.let_go()
  var back = reopened(sink)
  expect back.dishes.map(it => it.outline) == sink.dishes.map(it => it.outline)
  expect (back.water, back.plumbing, back.survey) == (sink.water, sink.plumbing, sink.survey)
  expect words_for(back) == words_for(sink) and trapped_air(back) == trapped_air(sink)
  expect back.step() == sink.step() and back == sink
}

test "each scene comes back as it was" { check_comes_back(Scene.all[each(0..4)].sink()) }

test "a pile comes back as it was, and goes on as it would have" {
  set_time_limit(300s)
  var sink = if each(false, true) { crowd(each(0..5)) } else { pile(each(0..20)) }
  check_comes_back(sink)
  flood(edit sink)
  check_comes_back(sink)
}

// Returns how many ticks had a partition slipping out of a mouth, which is the rarest thing to be
// saved.
fn check_rough_play(seed: Int) -> Int {
  var rng = random.new(seed), instant = Instant(Scene.all[seed % 4].sink()), slips = 0
  for _ in 0..150 {
    move = any_move(instant, edit rng)
    if move is not :start(_) { instant.make(move) }
    check_comes_back(instant.sink)
    for _ in 0..rng.below(60) {
      instant.step()
      is_slip = instant.sink.survey.partitions.any(group => group.any(it => it.is_slipping))
      if is_slip { slips += 1 }
      if is_slip or rng.chance(0.02) { check_comes_back(instant.sink) }
    }
  }

  slips
}

test "a sink comes back as it was at any tick of rough play, and just after any move" {
  set_time_limit(300s)
  expect List.filled_by(12, seed => check_rough_play(seed)).sum() > 0
}

test "a pile that's been topped up comes back as it was, however much has yet to overflow" {
  set_time_limit(300s)
  var sink = pile(each(0..10))
  for index in 0..sink.dishes.size {
    if refusal(sink, index) is not none { continue }
    for presses in [1, 30] {
      for _ in 0..presses { sink.top_up(index) }
      for _ in 0..3 {
        check_comes_back(sink)
        run(edit sink, 0.2)
      }
    }
  }
}

test "a bowl that's held just under water comes back as it was, however long the tap has run" {
  set_time_limit(300s)
  (seconds, liters) = each((25.0, 45.6), (120.0, 121.6))
  sink = held_under(seconds)
  expect (F64(sink.water.from_tap) / 1e6).is_near(liters, 0.01)
  check_comes_back(sink)
}

// A count of air that outgrows its dish would be refused too, were the hold any longer.
fn opens_after_each_hold(seed: Int) -> Bool {
  var rng = random.new(seed), sink = nest(edit rng)
  for _ in 0..3 {
    dunk(edit sink, edit rng)
    run(edit sink, 10.0)
    has_outgrown = sink.dishes.any(it => (it.air else 0.0) > area(it.outline.cavity) + 1.0)
    if has_outgrown or Instant.restored(Snapshot(sink)) is none { return false }
    check_comes_back(sink)
  }

  true
}

test "any nest of dishes that's held at the surface under the tap comes back as it was" {
  set_time_limit(300s)
  expect List.filled_by(150, seed => seed).filter(seed => not opens_after_each_hold(seed)) == []
}
