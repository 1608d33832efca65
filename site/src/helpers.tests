// What any test of the simulation may need. Areas are in square centimeters, of which a hundred
// hold a liter.
import random
import ./dish { Dish }
import ./polygon { area }
import ./room { area_of, tick }
import ./shapes { Edge, Kind, wall_radius }
import ./sink { Sink }
import ./standing { Standing }
import ./vector { Vector }

pub fn run(edit sink: Sink, seconds: F64) {
  for _ in 0..ticks_in(seconds) { sink.step() }
}

pub fn ticks_in(seconds: F64) -> Int { (seconds / tick).round().to_int_clamped() }

pub fn between(edit rng: random.Rng, low: F64, high: F64) -> F64 {
  low + (high - low) * rng.float()
}

// Keeps the water far over the dishes, though the overflow takes it away. Returns the area of the
// air that set off for that surface, and not for a host's.
pub fn run_deep(edit sink: Sink, seconds: F64) -> ignorable F64 {
  var risen = 0.0
  for _ in 0..ticks_in(seconds) {
    lack = (80.0 - sink.survey.sink_level()) * 2.0 * room.side
    if lack > 0.0 { sink.fill(:sink, lack) }
    risen += sink.step().burps.filter(burp => burp.surface > 70.0).sum(burp => burp.area)
  }

  risen
}

// Moves the hand steadily and then waits a second. Returns the area of the air that burped.
pub fn carry(edit sink: Sink, target: Vector, seconds: F64) -> ignorable F64 {
  start = sink.hand?.target else panic("a dish is in the hand")
  var burped = 0.0
  for done in 1..=ticks_in(seconds + 1.0) {
    sink.move_hand(start + (target - start) * min(F64(done) / F64(ticks_in(seconds)), 1.0))
    burped += sink.step().burps.sum(burp => burp.area)
  }

  burped
}

// `depth` is how deep the water would be without the dishes.
pub fn sink_with(dishes: [Dish], depth: F64 = 0.0) -> Sink {
  var sink = Sink()
  for dish in dishes { sink.add(dish) }
  if depth > 0.0 { sink.fill(:sink, depth * 2.0 * room.side) }
  sink
}

// The height of the lowest point of a dish's wall.
pub fn keel(dish: Dish) -> F64 {
  dish.outline.wall.map(point => point.y - wall_radius).min() else panic("a wall has corners")
}

// Whether the wall or handle of any dish has passed through another's.
pub fn has_tangle(sink: Sink) -> Bool {
  for index, dish in sink.dishes {
    for other in sink.dishes[..index] {
      if not dish.is_near(other) { continue }
      theirs = other.outline.edges()
      if dish.outline.edges().any(a => theirs.any(b => crosses(a, b))) { return true }
    }
  }

  false
}

pub fn crosses(a: Edge, b: Edge) -> Bool { straddles(a, b) and straddles(b, a) }

fn straddles(a: Edge, b: Edge) -> Bool {
  along = b.to - b.from
  along.cross(a.from - b.from) * along.cross(a.to - b.from) < 0.0
}

// What the panel says of each dish, such as "Afloat in the pot".
pub fn words_for(sink: Sink) -> List<Text> {
  List.filled_by(sink.dishes.size, index => Standing(sink, index).describe(sink))
}

// The area that a kind of dish holds.
pub fn hollow_of(kind: Kind) -> F64 { area(kind.shape().outline.cavity) }

// How much of a dish's cavity its own water fills, from 0 to 1.
pub fn fullness(sink: Sink, index: Int) -> F64 {
  area_of(sink.water.in_dishes[index]) / area(sink.dishes[index].outline.cavity)
}
