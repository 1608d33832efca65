// Each dish whose mouth is under water remembers how much air it has, and burps whatever it loses,
// whether water or a guest pushed that out. No air can get to the room that a guest leaves behind,
// so the dish draws in water for it.
import ./dish { Dish }
import ./mouth { Mouth }
import ./news { Burp, Splash }
import ./room { amount_of, area_of }
import ./survey { Survey }
import ./water { Microliters, Pool }

// Water that wouldn't cover a mouth this deep, in centimeters, can't hold air in against a guest.
// A dish ships a film like that just by being pushed under.
const thinnest_seal = 0.4

// What a dish held as a tick began, and what then came in, which is negative for what went out.
pub data Passage { mouth: Mouth, held: Microliters, gained: Int }

// Brings each dish's air up to date after the tick's crossings, and returns what has left under
// water.
pub fn count_air(edit dishes: [Dish], passages: [Passage], survey: Survey) -> List<Burp> {
  var let_out = List.filled(dishes.size, 0.0), burps = List<Burp>()
  for passage in passages {
    mouth = passage.mouth
    is_open_to_air = not mouth.is_under_water() and not is_airless(mouth.around, dishes)
    edit dish = dishes[mouth.dish]
    if is_open_to_air {
      dish.air = none
      let_out[mouth.dish] = passage.air_traded()
    } else if dish.air is none or not passage.holds_air_in(dish) {
      free = max(survey.puddles[mouth.dish].free_room(), 0.0)
      had = dish.air else free
      kept = min(had, max(free - area_of(max(passage.gained, 0)), 0.0))
      dish.air = kept
      let_out[mouth.dish] = had - kept
    }
  }

  // The air that a guest lets out goes to the dish that it opens on.
  for passage in passages {
    (mouth, area) = (passage.mouth, let_out[passage.mouth.dish])
    if mouth.is_under_water() and amount_of(area) > 0 {
      burps.push(Burp {
        dish: mouth.dish,
        point: mouth.upper_lip,
        area,
        surface: mouth.rim.outside,
      })
    }

    if mouth.around is :dish(host) { give_air(edit dishes[host], area) }
  }

  burps
}

// A drop that lands in an open guest puts air out of it, just as water that runs in does.
pub fn count_splashes(edit dishes: [Dish], splashes: [Splash], survey: Survey) {
  for splash in splashes {
    :dish(guest) = splash.pool else continue
    :dish(host) = survey.pool_beside(guest, splash.point) else continue
    if dishes[guest].air is none { give_air(edit dishes[host], splash.area) }
  }
}

// A dish that's open to the air keeps no count.
fn give_air(edit dish: Dish, area: F64) { dish.air = dish.air.map(air => max(air + area, 0.0)) }

// A drowned dish's level dips while it makes up a shortfall, but it has no air to give its guests.
fn is_airless(pool: Pool, dishes: [Dish]) -> Bool {
  pool is :dish(host) and dishes[host].air is some(air) and air < 0.5
}

// Whether a guest would only squeeze a dish's air, and not push it out under the lip.
fn Passage.holds_air_in(self, dish: Dish) -> Bool {
  @mouth.rim.inside >= @mouth.rim.upper_lip and area_of(@held) >= thinnest_seal * dish.mouth_width()
}

// Water trades places with air, unless it's an excess or makes up a shortfall.
fn Passage.air_traded(self) -> F64 {
  rim = @mouth.rim
  if @gained < 0 { return -area_of(max(-@gained - rim.excess, 0)) }
  area_of(max(@gained - rim.shortfall, 0))
}
