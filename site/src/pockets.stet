// Trapped air. A dish that's cut off from the air outside has a pocket, and counts the air in it in
// `Dish.air`, which is the only record of air that there is. It burps whatever it loses, whether
// water or a guest pushed that out. No air can get to the room that a guest leaves behind, so the
// dish draws in water for it.
//
// A guest that's open in a host's pocket, like a cup that's afloat under a pot, keeps no count. Its
// air is just the room in it, and what it gains or loses is taken from the host's count or added to
// that.
import ./dish { Dish }
import ./mouth { Mouth }
import ./news { Burp }
import ./numbering { new_number }
import ./partitions { Side }
import ./polygon
import ./room { amount_of, area_of }
import ./survey { Survey, poses_of }
import ./water { Microliters, Pool }

// Water that wouldn't cover a mouth this deep, in centimeters, can't hold air in against a guest.
// A dish ships a film like that just by being pushed under.
const thinnest_seal = 0.4

// What a dish held as a tick began, and what then came in, which is negative for what went out.
pub data Passage { mouth: Mouth, held: Microliters, gained: Int }

// Brings each dish's air up to date after the tick's crossings, and returns what has left under
// water.
pub fn count_air(edit dishes: [Dish], passages: [Passage], survey: Survey) -> List<Burp> {
  var let_out = List.filled(dishes.size, 0.0), burps = List<Burp>()
  for passage in passages {
    mouth = passage.mouth
    is_open_to_air = not mouth.is_under_water() and not is_starved(mouth, dishes)
    edit dish = dishes[mouth.dish]
    if is_open_to_air {
      // As it opens, it takes in the air that it lacked.
      dish.air = none
      let_out[mouth.dish] = -area_of(mouth.rim.shortfall)
    } else if dish.air is none or not passage.holds_air_in(dish) {
      free = survey.air_room(mouth.dish)
      had = dish.air else free
      kept = min(had, max(free - area_of(max(passage.gained, 0)), 0.0))
      dish.air = kept
      let_out[mouth.dish] = had - kept
    }
  }

  // The air that a guest lets out goes to the pocket that it opens on.
  for passage in passages {
    (mouth, area) = (passage.mouth, let_out[passage.mouth.dish])
    if mouth.is_under_water() and amount_of(area) > 0 {
      burps.push(Burp {
        dish: mouth.dish,
        point: mouth.upper_lip,
        area,
        surface: mouth.rim.outside,
      })
    }

    if area != 0.0 and pocket_of(vent(mouth, survey), dishes, survey) is some(host) {
      give_air(edit dishes[host], area)
    }
  }

  burps
}

// Makes a change that moves the levels, and has each pocket's count of air follow it. `change` is
// given the survey so far, and returns the new one. `gone` is the dish that it puts away, if any.
pub fn keep_air_through(
  edit dishes: List<Dish>,
  edit survey: Survey,
  change: fn(edit List<Dish>, Survey) -> Survey,
  gone: Int? = none,
) {
  pockets = pockets_opened_on(dishes, survey)
  later = change(edit dishes, survey)
  share_air(edit dishes, pockets, survey, later, gone)
  survey = later
}

// For each dish that has no count of its own, the dish whose pocket its air is part of, if any.
fn pockets_opened_on(dishes: [Dish], survey: Survey) -> List<Int?> {
  List.filled_by(dishes.size, index => {
    if dishes[index].air is none { pocket_of(:dish(index), dishes, survey) } else { none }
  })
}

// Whatever room an open guest has lost, to water or to a guest of its own, is air that it has put
// out into its host's pocket. Whatever it has gained came from there. `pockets` and `earlier` have
// the dishes' numbers from before any was put away.
fn share_air(edit dishes: [Dish], pockets: [Int?], earlier: Survey, later: Survey, gone: Int?) {
  claim identical(poses_of(dishes), poses_of(old dishes))

  for earlier_guest, pocket in pockets {
    invariant identical(poses_of(dishes), poses_of(old dishes))

    host = new_number(pocket else continue, gone) else continue
    guest = new_number(earlier_guest, gone) else continue

    // A wall that comes or goes moves no air. It only changes how much of the room is counted.
    if wet_sides(guest, later) != wet_sides(earlier_guest, earlier) { continue }
    hosts_air = dishes[host].air else panic("a pocket's air is counted")
    together = earlier.air_room(earlier_guest) + hosts_air
    space = later.air_room(guest)
    dishes[host].air = max(together - space, 0.0)

    // Room that the pocket has no air for is a shortfall.
    if space > together { dishes[guest].air = together }
  }
}

// Cuts each count down to the most that its dish could have, without any bubbles. That's the room
// in it, and if it faces down, what its guests have squeezed too.
pub fn forget_false_air(edit dishes: [Dish], survey: Survey) {
  for index, edit dish in dishes {
    taken = survey.puddles[index].guests.sum(guest => polygon.area(guest.hull))
    most = survey.air_room(index) + if dish.facing().y < 0.0 { taken } else { 0.0 }
    dish.air = dish.air.map(air => min(air, most))
  }
}

fn wet_sides(dish: Int, survey: Survey) -> List<Side?> {
  survey.partitions[dish].map(wall => wall.wet_side)
}

fn give_air(edit dish: Dish, area: F64) { dish.air = dish.air.map(air => max(air + area, 0.0)) }

// The dish that keeps count of the air over a pool, or none if that air is open to the sky.
fn pocket_of(start: Pool, dishes: [Dish], survey: Survey) -> Int? {
  var pool = start
  for _ in 0..dishes.size {
    :dish(index) = pool else break
    if dishes[index].air is not none { return index }
    if survey.hosts[index].is_empty() { break }
    pool = vent(Mouth(index, dishes[index], survey), survey)
  }

  none
}

// The pool that a dish's air goes to. It leaves by the upper lip, which may stand clear of the host
// that the rest of the dish is in.
fn vent(mouth: Mouth, survey: Survey) -> Pool {
  beside = survey.pool_beside(mouth.dish, mouth.upper_lip)
  is_wet = mouth.is_under_water() or survey.basin(beside).surface.depth_of(mouth.upper_lip) > 0.0
  if is_wet { mouth.around } else { beside }
}

// A drowned host's level dips while it makes up a shortfall, but it has no air to give its guests.
// Nor can one make up a guest's shortfall with more air than it has.
fn is_starved(mouth: Mouth, dishes: [Dish]) -> Bool {
  mouth.around is :dish(host)
    and dishes[host].air is some(air)
    and air < 0.5 + area_of(mouth.rim.shortfall)
}

// Whether a guest would only squeeze a dish's air, and not push it out under the lip. One that
// faces up has nowhere to keep any.
fn Passage.holds_air_in(self, dish: Dish) -> Bool {
  dish.facing().y < 0.0
    and @mouth.rim.inside >= @mouth.rim.upper_lip
    and area_of(@held) >= thinnest_seal * dish.mouth_width()
}
