// The whole simulation: the dishes, the water, and what happens to them in each tick.
import ./contacts { Contacts }
import ./crossing { flows_fairly, is_true_rim, may_give, may_take }
import ./dish { Dish }
import ./dividing { find_partitions }
import ./floating
import ./hand { Grip, Hand }
import ./mouth { Mouth }
import ./news { Burp, News }
import ./partitions { Partition, partitions_without }
import ./plumbing { Plumbing, is_ticks_worth }
import ./pockets { Passage, count_air, keep_air_through, least_air }
import ./room { amount_of, tick }
import ./streams
import ./survey { Survey, find_hosts, hosts_without, old_number }
import ./vector { Vector }
import ./water { Flight, Microliters, Pool, Water }

const solver_rounds = 12
const most_extra_rounds = 100

// Dishes tumble freely for this many seconds after any is handled, and are then steadied.
const time_to_tumble = 10.0

// What one press of Top up takes from the tap.
const top_up_amount: Microliters = 100_000

pub type Sink {
  pub readonly dishes: List<Dish> = [],
  pub readonly water: Water = Water(),
  pub readonly survey: Survey = Survey([], Water(), [], []),
  pub plumbing: Plumbing = Plumbing(),
  pub readonly hand: Hand? = none,
  pub readonly contacts: Contacts = Contacts(),
  pub readonly seconds_alone: F64 = 0.0,
}
  // Each dish has its own share of the water, and no share outlives its dish.
  claim @water.in_dishes.size == @dishes.size
  claim if @hand is some(hand) { 0 <= hand.grip.dish < @dishes.size }
  // The levels are always those of the dishes and the water as they are now.
  claim identical(@survey, Survey(@dishes, @water, @survey.hosts, @survey.partitions))

pub fn Sink.new() -> Sink { Sink {} }

// A sink that was saved, with nothing in the hand. Its levels are worked out afresh.
pub fn Sink.restored(
  take dishes: List<Dish>,
  take water: Water,
  take hosts: List<List<Int>>,
  take partitions: List<List<Partition>>,
  plumbing: Plumbing,
  take contacts: Contacts,
  seconds_alone: F64,
) -> Sink {
  require water.in_dishes.size == dishes.size
  claim identical(result.dishes, dishes) and identical(result.water, water)

  survey = Survey(dishes, water, hosts, partitions)
  Sink { dishes, water, survey, plumbing, contacts, seconds_alone }
}

pub fn Sink.add(edit self, take dish: Dish) {
  claim @water.from_tap == old @water.from_tap and @water.drained == old @water.drained
  claim @water.in_dishes == old @water.in_dishes + [0]

  @seconds_alone = 0.0
  @dishes.push(dish)
  @water.add_dish()

  // It comes in clear of the others, so it moves none of their air.
  @survey = Survey(@dishes, @water, find_hosts(@dishes, @survey.hosts), @survey.partitions + [[]])
}

// Takes a dish out of the sink. Its water stays, and falls from where it was.
pub fn Sink.remove(edit self, index: Int) {
  require 0 <= index < @dishes.size
  claim @water.from_tap == old @water.from_tap and @water.drained == old @water.drained

  // The others keep their water, and which of them is in which doesn't change.
  claim @water.in_sink == old @water.in_sink
  claim @water.in_dishes == old @water.in_dishes[..index] + old @water.in_dishes[index + 1..]
  claim every guest, hosts in @survey.hosts {
    every host in 0..@dishes.size {
      hosts.has(host) == old @survey.hosts[old_number(guest, index)].has(old_number(host, index))
    }
  }

  @hand = none
  @seconds_alone = 0.0
  @contacts.remove_dish(index)
  @water.remove_dish(index, Flight { position: @survey.point_in_water(index) })
  keep_air_through(edit @dishes, edit @survey, gone: index, (edit dishes, earlier) => {
    dishes.remove(index)
    hosts = hosts_without(earlier.hosts, index)
    Survey(dishes, @water, hosts, partitions_without(earlier.partitions, index))
  })
}

// Puts an area of tap water straight into a pool, to set a scene.
pub fn Sink.fill(edit self, pool: Pool, size: F64) {
  require size > 0.0, @water.has(pool)

  @seconds_alone = 0.0
  @water.run_tap(amount_of(size), Flight { position: Vector {} })
  @water.land(@water.falling.size - 1, pool)
  @survey = resurvey(@dishes, @water, @survey)
}

// Gives a dish a measure of tap water, all at once. The ticks that follow spill what doesn't fit.
pub fn Sink.top_up(edit self, index: Int) {
  require 0 <= index < @dishes.size
  claim @water.from_tap == old @water.from_tap + 100_000 and @water.drained == old @water.drained
  claim identical(@plumbing, old @plumbing) and identical(@hand, old @hand)

  // It all goes to that dish, unless its mouth is under water. Even then no pool loses any.
  claim @water.in_dishes.size == old @water.in_dishes.size
  claim if not old @mouth(index).is_under_water() {
    @water.in_sink == old @water.in_sink and every other, amount in @water.in_dishes {
      amount == old @water.in_dishes[other] + if other == index { 100_000 } else { 0 }
    }
  }

  claim @water.in_sink >= old @water.in_sink
  claim every other, amount in @water.in_dishes { amount >= old @water.in_dishes[other] }

  pool = @pool_over(index)
  @water.run_tap(top_up_amount, Flight { position: Vector {} })
  @water.land(@water.falling.size - 1, pool)

  // No time has passed, so a partition that's slipping out still has its tick to come.
  keep_air_through(edit @dishes, edit @survey, (edit dishes, earlier) => {
    Survey(dishes, @water, earlier.hosts, earlier.partitions)
  })
}

// The pool that water lands in when it's poured on a dish. That's the dish's own, unless its mouth
// is under another. A ring of dishes that are each under the next is under the sink's.
fn Sink.pool_over(self, index: Int) -> Pool {
  require 0 <= index < @dishes.size
  claim @mouth(index).is_under_water() or result == :dish(index)

  var dish = index
  for passed in 0..@dishes.size {
    invariant if passed == 0 { dish == index } else { @mouth(index).is_under_water() }

    mouth = @mouth(dish)
    if not mouth.is_under_water() { return :dish(dish) }
    :dish(host) = mouth.around else break
    dish = host
  }

  :sink
}

pub fn Sink.grab(edit self, grip: Grip) {
  require 0 <= grip.dish < @dishes.size

  @hand = Hand(grip, @dishes[grip.dish])
}

pub fn Sink.move_hand(edit self, target: Vector) {
  if edit @hand is some(hand) { hand.move_to(target) }
}

pub fn Sink.turn_hand(edit self, angle: F64) {
  if edit @hand is some(hand) { hand.turn(angle, @dishes[hand.grip.dish]) }
}

pub fn Sink.let_go(edit self) { @hand = none }

pub fn Sink.mouth(self, index: Int) -> Mouth { Mouth(index, @dishes[index], @survey) }

// Whether a dish is under water, with no air to speak of left in it.
pub fn Sink.is_drowned(self, index: Int) -> Bool {
  @mouth(index).is_under_water() and @survey.room_left(index) < least_air
}

// Advances by one tick.
pub fn Sink.step(edit self) -> ignorable News {
  // Only the tap adds water, and none is lost from a plugged sink that's below its overflow.
  claim is_ticks_worth(@water.from_tap - old @water.from_tap, old @plumbing.tap)
  claim @water.drained >= old @water.drained
  claim if old @plumbing.is_plugged and old @survey.sink_level() <= room.overflow {
    @water.drained == old @water.drained
  }

  // Every crossing is decided by the true levels, as they stood when the tick began.
  claim before Water.cross_rim(_, index, around, rim, _, _) {
    is_true_rim(rim, old @survey, index, old @dishes[index], around)
  }

  // So a dish loses water only to a lower pool, or because it's too full. It gains water only from
  // a higher pool, from a guest that's too full, or from a drop that lands in it.
  claim @dishes.size == old @dishes.size
  claim every index, amount in @water.in_dishes {
    amount >= old @water.in_dishes[index] or may_give(old @dishes, old @survey, index)
  }

  claim every index, amount in @water.in_dishes {
    amount <= old @water.in_dishes[index]
      or may_take(old @dishes, old @survey, index)
      or result.splashes.any(it => it.pool == :dish(index))
  }

  burps = cross_rims(edit @dishes, edit @water, @survey)
  @plumbing.step(edit @water, @survey.sink_level())
  splashes = streams.fall(edit @water, @dishes, @survey)
  @seconds_alone = if @hand is none { @seconds_alone + tick } else { 0.0 }
  if @seconds_alone > time_to_tumble { @contacts.steady(edit @dishes) }
  floating.apply_forces(edit @dishes, @survey, @water)
  keep_air_through(edit @dishes, edit @survey, (edit dishes, earlier) => {
    move_dishes(edit dishes, edit @contacts, edit @hand)
    resurvey(dishes, @water, earlier)
  })

  News { splashes, burps, knock: @contacts.loudest_knock(@dishes) }
}

fn resurvey(dishes: [Dish], water: Water, earlier: Survey) -> Survey {
  hosts = find_hosts(dishes, earlier.hosts)
  partitions = find_partitions(dishes, water, hosts, earlier)
  Survey(dishes, water, hosts, partitions)
}

fn cross_rims(edit dishes: [Dish], edit water: Water, survey: Survey) -> List<Burp> {
  claim water.from_tap == old water.from_tap and water.drained == old water.drained
  claim has_crossed_fairly(old dishes, survey, old water.in_dishes, water.in_dishes)

  var passages = List<Passage>()
  for index in 0..dishes.size {
    invariant has_crossed_fairly(old dishes, survey, old water.in_dishes, water.in_dishes)

    mouth = Mouth(index, dishes[index], survey)
    proof flows_fairly(mouth.rim, survey, index, old dishes, mouth.around)
    held = water.in_dishes[index]
    mouth.pass_water(dishes[index], survey, edit water)
    if mouth.is_awash() { dishes[index].calm_puddle() } else { dishes[index].slosh_puddle() }
    passages.push(Passage { mouth, held, gained: water.in_dishes[index] - held })
  }

  count_air(edit dishes, passages, survey)
}

spec fn has_crossed_fairly(
  dishes: [Dish],
  survey: Survey,
  before: [Microliters],
  after: [Microliters],
) -> Bool {
  after.size == before.size and every index, amount in after {
    (amount >= before[index] or may_give(dishes, survey, index))
      and (amount <= before[index] or may_take(dishes, survey, index))
  }
}

fn move_dishes(edit dishes: [Dish], edit contacts: Contacts, edit hand: Hand?) {
  contacts.renew(edit dishes)
  if edit hand is some(held) { held.begin_tick() }
  for round in 0..solver_rounds {
    // The last rounds are the contacts' alone, so that walls win over the hand.
    if round < solver_rounds - 3 and edit hand is some(held) {
      held.relax(edit dishes[held.grip.dish])
    }

    contacts.relax(edit dishes)
  }

  // It takes many more to stop a heavy dish that has a light one in its way.
  for _ in 0..most_extra_rounds {
    if not contacts.is_crushing(dishes) { break }
    contacts.relax(edit dishes)
  }

  for edit dish in dishes { dish.drift() }
}
