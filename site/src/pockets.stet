// A guest that leaves a dish under water leaves room behind, and no air can get there to fill it.
// So each such dish remembers how much air it has, and draws in water for the rest.
import ./dish { Dish }
import ./mouth { Mouth }
import ./room { area_of }
import ./survey { Survey }
import ./water { Pool }

// What came in through a mouth in one tick, in microliters. It's negative for what went out.
pub data Passage { mouth: Mouth, gained: Int }

// Brings each dish's air up to date, after the tick's crossings.
pub fn count_air(edit dishes: [Dish], passages: [Passage], survey: Survey) {
  for passage in passages {
    mouth = passage.mouth
    is_open_to_air = not mouth.is_under_water() and not is_airless(mouth.around, dishes)
    edit dish = dishes[mouth.dish]
    if is_open_to_air {
      dish.air = none
    } else if dish.air is none or mouth.rim.inside < mouth.rim.upper_lip {
      left = max(survey.puddles[mouth.dish].free_room() - passage.air_let_out(), 0.0)
      dish.air = min(dish.air else left, left)
    }
  }

  // The air that a guest lets out goes to the dish that it opens on.
  for passage in passages {
    :dish(host) = passage.mouth.around else continue
    dishes[host].air = dishes[host].air.map(air => max(air + passage.air_let_out(), 0.0))
  }
}

// A drowned dish's level dips while it makes up a shortfall, but it has no air to give its guests.
fn is_airless(pool: Pool, dishes: [Dish]) -> Bool {
  pool is :dish(host) and dishes[host].air is some(air) and air < 0.5
}

// Water trades places with air, unless it's an excess or makes up a shortfall.
fn Passage.air_let_out(self) -> F64 {
  rim = @mouth.rim
  if @gained < 0 { return -area_of(max(-@gained - rim.excess, 0)) }
  area_of(max(@gained - rim.shortfall, 0))
}
