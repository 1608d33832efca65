// Drops rain on piles that stand still, at every speed that the tap's can have. Each one's path is
// followed in short steps, without the clipping that the streams rely on.
import random
import ./helpers { crosses }
import ./pile_helpers { pile }
import ./polygon { contains }
import ./shapes { Edge }
import ./sink { Sink }
import ./streams
import ./vector { Vector, vec }
import ./water { Flight, Pool }

fn crosses_a_wall(sink: Sink, from: Vector, to: Vector) -> Bool {
  sink.dishes.any(dish => {
    wall = dish.outline.wall[..]
    any i in 1..wall.size {
      crosses(Edge { from, to }, Edge { from: wall[i - 1], to: wall[i] })
    }
  })
}

// Points along a straight path, up to the middle of the first wall that's in its way.
fn clear_part(sink: Sink, from: Vector, to: Vector) -> List<Vector> {
  var points: List<Vector> = [from]
  for step in 1..=40 {
    points.push(from + (to - from) * (F64(step) / 40.0))
    if crosses_a_wall(sink, from, points[step]) { break }
  }

  points
}

fn is_in_reach(sink: Sink, pool: Pool, point: Vector) -> Bool {
  match pool {
    :dish(index) => contains(sink.dishes[index].outline.hull, point)
    // A drop runs off the dry side of a hung dish.
    :sink => not sink.survey.puddles.any(puddle => contains(puddle.outline, point))
  }
}

// Whether a drop stays on its own side of every wall, until it lands in a pool that it has reached.
fn falls_fairly(sink: Sink, flight: Flight) -> Bool {
  var water = copy sink.water
  water.run_tap(100, flight)
  loop {
    from = water.falling[0].flight.position
    if streams.fall(edit water, sink.dishes, sink.survey) is [splash] {
      return clear_part(sink, from, splash.point).any(it => is_in_reach(sink, splash.pool, it))
    }

    if crosses_a_wall(sink, from, water.falling[0].flight.position) { return false }
  }
}

test "no drop passes through a wall, however it falls on a pile" {
  set_time_limit(120s)
  var rng = random.new(0), unfair = List<(Int, Int)>()
  for seed in 260..300 {
    sink = pile(seed)
    if not sink.water.falling.is_empty() { continue }
    var count = 0
    for _ in 0..300 {
      position = vec(50.0 * rng.float() - 25.0, 46.0 + 2.0 * rng.float())
      velocity = vec(55.0 * rng.float() - 27.5, -50.0)
      if not falls_fairly(sink, Flight { position, velocity }) { count += 1 }
    }

    if count > 0 { unfair.push((seed, count)) }
  }

  expect unfair == []
}
