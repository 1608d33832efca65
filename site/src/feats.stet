// Things to try instead of washing up, and how to tell when one has been done.
import ./news { News }
import ./sink { Sink }
import ./standing { Standing }

pub table Feat | title: Str      | how: Str {
  swamp        | "Abandon ship"  | "Sink a bowl."
  burp         | "Pardon me"     | "Tilt an overturned glass until it burps."
  diving_bell  | "Diving bell"   | "Take a pocket of air to the bottom."
  pond         | "Landlocked"    | "Keep a dish afloat in a dry sink."
  armada       | "Armada"        | "Have seven dishes afloat at once."
  tower        | "Water tower"   | "Lift water in an overturned dish."
  stowaway     | "Stowaway"      | "Float a dish in another's air pocket."
  dolls        | "Russian dolls" | "Nest three dishes, all afloat."
}

// The sink is looked at every so many ticks, and a feat has to last for several looks, so that a
// lucky bounce doesn't count.
const ticks_between_looks = 30
const looks_needed = 4

pub type Judge {
  ticks: Int = 0,
  streaks: List<Int> = List.filled(Feat.all.size, 0),
  // The area of air that overturned glasses have let out.
  burped: F64 = 0.0,
}

pub fn Judge.new() -> Judge { Judge {} }

// Watches one tick, and returns the feats that it completes.
pub fn Judge.watch(edit self, sink: Sink, news: News) -> List<Feat> {
  for burp in news.burps {
    dish = sink.dishes[burp.dish]
    if dish.kind == :glass and dish.facing().y < 0.0 { @burped += burp.area }
  }

  @ticks = (@ticks + 1) % ticks_between_looks
  if @ticks != 0 { return [] }
  standings = List.filled_by(sink.dishes.size, index => Standing(sink, index))
  for i, feat in Feat.all {
    @streaks[i] = if @sees(feat, sink, standings) { @streaks[i] + 1 } else { 0 }
  }

  Feat.all.filter(feat => @streaks[Int(feat)] == looks_needed)
}

fn Judge.sees(self, feat: Feat, sink: Sink, standings: [Standing]) -> Bool {
  indexes = List.filled_by(sink.dishes.size, index => index)
  match feat {
    :swamp => indexes.any(
      i => sink.dishes[i].kind is :bowl | :mixing_bowl and standings[i].footing == :sunk
    )
    :burp => @burped > 10.0
    :diving_bell => indexes.any(i => {
      standings[i].trapped_air > 20.0
        and sink.mouth(i).is_under_water()
        and is_on_the_bottom(sink, i)
    })
    :pond => sink.survey.sink_level() < 0.1 and standings.any(it => float_host(it) is not none)
    :armada => standings.count(it => it.footing == :afloat) >= 7
    :tower => indexes.any(i => is_tower(sink, i))
    :stowaway => indexes.any(i => standings[i].footing == :afloat and is_stowed(sink, i, standings))
    :dolls => standings.any(it => {
      middle = float_host(it) else return false
      float_host(standings[middle]) is some(outer) and standings[outer].footing == :afloat
    })
  }
}

// The dish that this one is afloat in, if any.
fn float_host(standing: Standing) -> Int? {
  :dish(host) = standing.pool else return none
  if standing.footing == :afloat { host } else { none }
}

// Whether a dish stands at least 1 cm out of the water in another's trapped air, and none of it is
// in the open air. Its walls are straight between their corners, so those are all that need a look.
fn is_stowed(sink: Sink, index: Int, standings: [Standing]) -> Bool {
  outline = sink.dishes[index].outline
  var highest = 0.0
  for i, corner in outline.hull {
    // A corner can dig into another dish's wall, but the middle of its own wall can't.
    pool = sink.survey.pool_at(outline.wall[i])
    height = -sink.survey.basin(pool).surface.depth_of(corner)
    if height <= 0.0 { continue }

    // The air in a sunken dish that faces up isn't trapped, but it isn't open air either.
    :dish(host) = pool else return false
    if standings[host].trapped_air > 0.0 {
      highest = max(highest, height)
    } else if not sink.mouth(host).is_under_water() {
      return false
    }
  }

  highest >= 1.0
}

fn is_on_the_bottom(sink: Sink, index: Int) -> Bool {
  hull = sink.dishes[index].outline.hull
  hull.any(point => point.y < 1.5) and hull.all(point => point.y < sink.survey.sink_level())
}

fn is_tower(sink: Sink, index: Int) -> Bool {
  rim = sink.mouth(index).rim
  rim.is_sealed() and rim.inside > rim.outside + 3.0
}
