import math { pi }
import random
import ./helpers { has_tangle, run, sink_with, ticks_in }
import ./instant { Instant }
import ./pile_helpers { pile }
import ./partitions { Side }
import ./saved_partitions { SavedPartition }
import ./scenes { Scene }
import ./standing { Standing }
import ./vector { vec }

// A cup afloat in a pot, a bowl and a glass, under a running tap.
fn after_lunch() -> Snapshot {
  var sink = Scene.after_lunch.sink()
  run(edit sink, 1.0)
  Snapshot(sink)
}

fn is_refused(take saved: Snapshot, tamper: fn(edit Snapshot)) -> Bool {
  expect saved.sink() is not none
  tamper(edit saved)
  saved.sink() is none
}

// Pours liters into a dish, or with none into the sink, and keeps the books straight.
fn pour(edit saved: Snapshot, dish: Int?, liters: Int) {
  saved.from_tap += liters * 1_000_000
  if dish is some(index) {
    saved.in_dishes[index] += liters * 1_000_000
  } else {
    saved.in_sink += liters * 1_000_000
  }
}

test "water that doesn't add up is refused" {
  saved = after_lunch()
  expect is_refused(saved, it => it.in_dishes[2] += 1_000_000)
  expect is_refused(saved, it => it.in_sink -= 1) and is_refused(saved, it => it.from_tap -= 1)
  expect is_refused(saved, it => it.drained = Int.max_value())
  expect is_refused(saved, it => it.falling.truncate(3))
  expect is_refused(saved, it => it.in_dishes.push(0))
}

test "more water or air than there could be is refused" {
  saved = after_lunch()
  expect not is_refused(saved, it => pour(edit it, 2, 1))
  expect is_refused(saved, it => pour(edit it, 2, 14))
    and is_refused(saved, it => pour(edit it, none, 32))
  expect is_refused(saved, it => for dish in 0..4 { pour(edit it, dish, 9) })

  // Rough play has given a bowl this much air, which came from its guests.
  expect not is_refused(saved, it => it.dishes[2].air = 110.0)
  expect is_refused(saved, it => it.dishes[3].air = each(-1.0, 400.0))
  expect is_refused(saved, it => {
    it.drained = Int.max_value() - it.from_tap
    it.from_tap = Int.max_value()
  })
}

test "twelve dishes are opened, and thirteen aren't" {
  cups = List.filled_by(13, i => Dish(:cup, vec(14.0 * F64(i % 5) - 30.0, 5.0 + 10.0 * F64(i / 5))))
  expect Snapshot(sink_with(cups[..12])).sink() is not none
  expect Snapshot(sink_with(cups)).sink() is none
}

test "a dish that's outside the kitchen is refused, even if only its handle is" {
  expect Snapshot(sink_with([Dish(:pan, vec(18.0, 2.0))])).sink() is not none
  place = each(
    vec(22.0, 9.0),
    vec(-30.0, 9.0),
    vec(500.0, 9.0),
    vec(0.0, 0.5),
    vec(0.0, -40.0),
    vec(0.0, 151.0),
  )
  expect Snapshot(sink_with([Dish(:pan, place)])).sink() is none
}

test "a dish that's through another is refused" {
  x = each(0.0, 0.001, 3.0, 12.0)
  expect Snapshot(sink_with([Dish(:bowl, vec(0.0, 9.0)), Dish(:bowl, vec(x, 9.0))])).sink() is none
}

test "a dish isn't taken to be in, hung on or resting on one that it's nowhere near" {
  saved = after_lunch()
  other = each(-1, 0, 3, 4)
  expect is_refused(saved, it => it.hosts[3] = [other])
    and is_refused(saved, it => it.hosts[1] = [])
  expect is_refused(saved, it => it.hosts.truncate(3))
    and is_refused(saved, it => it.hosts[1] = [0, 0])
  partition = SavedPartition {
    dish: 3,
    owner: other,
    is_left: true,
    wet_side: :inner,
    slipped_at: none,
  }

  expect is_refused(saved, it => it.partitions.push(partition))
  expect is_refused(saved, it => it.partitions.push(SavedPartition {
    ..partition,
    slipped_at: vec(0.0, 0.0),
  }))

  contact = SavedContact { dish: 3, corner: 0, other, edge: 0, impulses: none }
  expect is_refused(saved, it => it.contacts.push(contact))
}

// Changes one number, by its place among all those that a snapshot has.
fn change_number(edit saved: Snapshot, edit rng: random.Rng, which: Int, change: fn(F64) -> F64) {
  edit dish = saved.dishes[rng.below(saved.dishes.size)]
  edit flight = saved.falling[rng.below(saved.falling.size)].flight
  edit contact = saved.contacts[rng.below(saved.contacts.size)]
  (pressure, rub) = contact.impulses else (1.0, 0.0)
  match which {
    0 => dish.position.x = change(dish.position.x)
    1 => dish.position.y = change(dish.position.y)
    2 => dish.angle = change(dish.angle)
    3 => dish.air = change(dish.air else 1.0)
    4 => dish.slosh = change(dish.slosh)
    5 => dish.slosh_rate = change(dish.slosh_rate)
    6 => dish.velocity.x = change(dish.velocity.x)
    7 => dish.velocity.y = change(dish.velocity.y)
    8 => dish.spin = change(dish.spin)
    9 => dish.jolt.x = change(dish.jolt.x)
    10 => dish.jolt.y = change(dish.jolt.y)
    11 => flight.position.x = change(flight.position.x)
    12 => flight.position.y = change(flight.position.y)
    13 => flight.velocity.x = change(flight.velocity.x)
    14 => flight.velocity.y = change(flight.velocity.y)
    15 => flight.age = change(flight.age)
    16 => flight.spilled_from = change(flight.spilled_from else 1.0)
    17 => contact.impulses = (change(pressure), rub)
    18 => contact.impulses = (pressure, change(rub))
    19 => saved.seconds_alone = change(saved.seconds_alone)
    20 => saved.spout_x = change(saved.spout_x)
    else => saved.aim = change(saved.aim)
  }
}

const numbers = 22

fn pile_under_tap(seed: Int) -> Snapshot {
  var sink = pile(seed)
  sink.plumbing.tap = 50
  run(edit sink, 0.5)
  Snapshot(sink)
}

test "every number has to be finite, and within reason" {
  var rng = random.new(1)
  saved = pile_under_tap(1)
  for which in 0..numbers {
    for wild in [F64.nan(), F64.infinity(), -F64.infinity(), 1e10, -1e10] {
      expect is_refused(saved, it => change_number(edit it, edit rng, which, _ => wild))
    }
  }
}

fn tamper(edit saved: Snapshot, edit rng: random.Rng) {
  dish = rng.below(saved.dishes.size)
  match rng.below(10) {
    0 => pour(edit saved, if rng.chance(0.7) { dish } else { none }, rng.below(15))
    1 => saved.dishes[dish].kind = Kind.all[rng.below(6)]
    2 => saved.dishes[dish].air = none
    3 if rng.chance(0.5) => saved.partitions.clear()
    3 => for edit partition in saved.partitions { partition.wet_side = Side.all.get(rng.below(3)) }
    4 => saved.hosts[dish].reverse()
    5 => for edit contact in saved.contacts {
      contact.impulses = (most_pressure * (1.0 - rng.float()), 0.0)
    }
    else => {
      by = (2.0 * rng.float() - 1.0) * 10.0.powi(rng.below(7) - 1)
      change_number(edit saved, edit rng, rng.below(numbers), number => number + by)
    }
  }
}

test "a sink that's tampered with is refused, or else plays on with its dishes whole and inside" {
  set_time_limit(300s)
  seed = each(0, 1, 2, 5, 6, 7, 10, 11)
  var rng = random.new(seed), opened = 0
  honest = pile_under_tap(seed)
  for _ in 0..100 {
    var saved = copy honest
    for _ in 0..=rng.below(3) { tamper(edit saved, edit rng) }
    var sink = copy (Instant.restored(saved) else continue).sink
    opened += 1
    for index in 0..sink.dishes.size { _ = Standing(sink, index) }
    for _ in 0..ticks_in(0.5) {
      sink.step()
      expect not has_tangle(sink) and sink.survey.sink_level().is_finite()
      expect sink.dishes.all(
        dish => dish.outline.corners().all(it => it.x.abs() < 38.5 and it.y > -0.5)
      )
    }
  }

  expect 10 < opened < 90
}

test "contacts that would drive one dish through another are refused" {
  set_time_limit(120s)
  var rng = random.new(1), caught = 0
  for seed in [10, 19, 20, 24, 25, 48] {
    var saved = Snapshot(pile(seed))
    for _ in 0..30 {
      for edit contact in saved.contacts {
        contact.impulses = (most_pressure * (1.0 - rng.float()), 0.0)
      }

      var sink = saved.sink() else panic("each is in range")
      run(edit sink, 0.25)
      if not has_tangle(sink) { continue }
      caught += 1
      expect Instant.restored(saved) is none
    }
  }

  expect caught > 0
}

test "two partitions can't leave a dish's water with nowhere to be" {
  // A glass stands up in an overturned pot, with both of its walls.
  var saved = Snapshot(sink_with([Dish(:pot, vec(0.0, 16.0), pi), Dish(:glass, vec(0.0, 7.0))]))
  pour(edit saved, 0, 1)
  for is_left in [true, false] {
    expect saved.sink() is not none
    saved.partitions.push(SavedPartition {
      dish: 0,
      owner: 1,
      is_left,
      wet_side: :outer,
      slipped_at: none,
    })
  }

  expect saved.sink() is none
}
