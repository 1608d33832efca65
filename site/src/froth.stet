// Suds, bubbles, spray and ripples. They follow what happens in the sink, and change none of it.
import math { pi }
import random
import ./news { Burp, News, Splash }
import ./polygon { clip_under }
import ./ripples { Ripples, column_at }
import ./room { gravity, side, tick }
import ./sink { Sink }
import ./vector { Vector, vec }

const most_suds = 420

// One bubble of the foam. `rank` is how high in the heap it sits, from 0 to 1.
pub data Sud {
  x: F64,
  lift: F64 = 0.0,
  drift: F64,
  rank: F64,
  radius: F64,
  age: F64 = 0.0,
  life: F64,
}

// Air that's on its way up to the height `surface`.
pub data Bubble { position: Vector, drift: F64, radius: F64, surface: F64 }

pub data Speck { position: Vector, velocity: Vector, life: F64 }

// A stretch of the surface that a dish breaks through.
data Hole { left: F64, right: F64, velocity: Vector }

pub type Froth {
  pub readonly ripples: Ripples = Ripples(),
  pub readonly suds: List<Sud> = [],
  pub readonly bubbles: List<Bubble> = [],
  pub readonly spray: List<Speck> = [],
  // Air that has been burped, but isn't yet enough for a bubble.
  gathered_air: F64 = 0.0,
  chance: random.Rng = random.new(1),
}

// A sink that starts with water in it starts with suds too.
pub fn Froth.new(sink: Sink) -> Froth {
  var froth = Froth {}
  if sink.water.in_sink == 0 { return froth }
  holes = find_holes(sink)
  for _ in 0..300 {
    x = froth.between(-side, side)
    if not holes.any(hole => hole.left < x < hole.right) { froth.add_sud(x) }
  }

  froth
}

fn Froth.between(edit self, low: F64, high: F64) -> F64 { low + (high - low) * @chance.float() }

// Advances by one tick, and returns the radius of each bubble that has burst.
pub fn Froth.step(edit self, sink: Sink, news: News) -> List<F64> {
  for splash in news.splashes { @add_splash(splash) }
  for burp in news.burps { @add_air(burp) }

  holes = find_holes(sink)
  for hole in holes {
    @ripples.disturb(hole.left, (-0.012 * (hole.velocity.y + hole.velocity.x)).clamp(-1.0, 1.0))
    @ripples.disturb(hole.right, (-0.012 * (hole.velocity.y - hole.velocity.x)).clamp(-1.0, 1.0))
  }

  @ripples.step()
  @move_suds(holes, is_dry: sink.survey.sink_level() < 0.3)
  @move_spray()
  @raise_bubbles(sink.survey.sink_level())
}

fn find_holes(sink: Sink) -> List<Hole> {
  surface = sink.survey.sink.surface
  sink.survey.sink.guests.filter_map(guest => {
    ends = clip_under(guest.hull, surface).filter(it => surface.depth_of(it) < 1e-6).map(it => it.x)
    some(Hole {
      left: try ends.min(),
      right: try ends.max(),
      velocity: sink.dishes[guest.dish].velocity,
    })
  })
}

fn Froth.add_splash(edit self, splash: Splash) {
  force = min(splash.area.sqrt() * splash.speed / 200.0, 1.0)
  if @chance.chance(force) {
    velocity = vec(@between(-35.0, 35.0), @between(25.0, 70.0))
    @spray.push(Speck { position: splash.point, velocity, life: 2.0 * velocity.y / gravity })
  }

  if splash.pool != :sink { return }
  @ripples.disturb(splash.point.x, force * @between(-6.0, 4.5))
  if @chance.chance(0.3 * force) { @add_sud(splash.point.x) }
}

fn Froth.add_air(edit self, burp: Burp) {
  @gathered_air += burp.area
  while @gathered_air > 0.3 {
    radius = @between(0.35, 1.0) * @between(0.8, 1.9)
    @gathered_air -= pi * radius * radius
    position = burp.point + vec(@between(-0.6, 0.6), @between(-0.6, 0.2))
    @bubbles.push(Bubble { position, drift: @between(-14.0, 14.0), radius, surface: burp.surface })
  }
}

fn Froth.add_sud(edit self, x: F64) {
  if @suds.size >= most_suds { return }
  (rank, size) = (@chance.float(), @chance.float())
  radius = 0.35 + 0.85 * size * size
  @suds.push(Sud { x, drift: @between(-12.0, 12.0), rank, radius, life: @between(25.0, 100.0) })
}

// Suds heap up where they're crowded, slide off the heap, and are shouldered aside by dishes.
fn Froth.move_suds(edit self, holes: [Hole], is_dry: Bool) {
  var crowd = List.filled(ripples.columns, 0.0)
  for sud in @suds {
    for offset in -3..=3 {
      crowd[column_at(sud.x + F64(offset))] += F64(4 - offset.abs()) / 16.0
    }
  }

  for edit sud in @suds {
    slope = crowd[column_at(sud.x + 1.0)] - crowd[column_at(sud.x - 1.0)]
    jostle = 150.0 * (@chance.float() - 0.5)
    sud.drift += (jostle - 1.5 * slope - 2.0 * sud.drift) * tick
    if holes.first_where(hole => hole.left < sud.x < hole.right) is some(hole) {
      sud.drift = 25.0.copysign(sud.x - (hole.left + hole.right) / 2.0)
      sud.life -= 20.0 * tick
    }

    sud.x = (sud.x + sud.drift * tick).clamp(sud.radius - side, side - sud.radius)
    sud.lift += (sud.rank * min(0.36 * crowd[column_at(sud.x)], 4.0) - sud.lift) * 3.0 * tick
    sud.age += tick
    sud.life -= if is_dry { 15.0 * tick } else { tick }
  }

  @suds.retain(sud => sud.life > 0.0)
}

fn Froth.move_spray(edit self) {
  for edit speck in @spray {
    speck.velocity.y -= gravity * tick
    speck.position += speck.velocity * tick
    speck.life -= tick
  }

  @spray.retain(speck => speck.life > 0.0 and speck.position.x.abs() < side)
}

fn Froth.raise_bubbles(edit self, sink_level: F64) -> List<F64> {
  for edit bubble in @bubbles {
    wobble = 4.0 * (bubble.position.y / bubble.radius).sin()
    bubble.drift *= 0.975
    bubble.position += vec(bubble.drift + wobble, 12.0 + 12.0 * bubble.radius) * tick
    bubble.position.x = bubble.position.x.clamp(bubble.radius - side, side - bubble.radius)
  }

  burst = @bubbles.filter(bubble => bubble.position.y >= bubble.surface)
  @bubbles.retain(bubble => bubble.position.y < bubble.surface)
  for bubble in burst {
    if (bubble.surface - sink_level).abs() > 1.5 { continue }
    @ripples.disturb(bubble.position.x, 5.0 * bubble.radius)
    for _ in 0..3 { @add_sud(bubble.position.x) }
  }

  burst.map(bubble => bubble.radius)
}
