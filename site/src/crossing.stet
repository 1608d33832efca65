// What the claims about a tick mean by a fair crossing. It's put in terms of the survey's levels
// and the dishes' own lips, so that it doesn't rely on how a mouth is measured.
import ./dish { Dish }
import ./rim { Rim }
import ./survey { Survey }
import ./vector { Vector }
import ./water { Pool }

pub spec fn level_at(survey: Survey, pool: Pool, lip: Vector) -> F64 {
  survey.basin(pool).surface.height_at(lip.x)
}

// Whether a pool is the sink, or a dish that this one is in or hangs on.
pub spec fn is_around(survey: Survey, index: Int, pool: Pool) -> Bool {
  0 <= index < min(survey.hosts.size, survey.puddles.size) and match pool {
    :sink => true
    :dish(host) => 0 <= host < survey.puddles.size and survey.is_in_or_on(index, host)
  }
}

// Whether a Rim gives the height of one of a dish's lips, and the true levels on both sides of it.
pub spec fn is_true_rim(rim: Rim, survey: Survey, index: Int, dish: Dish, around: Pool) -> Bool {
  is_around(survey, index, around)
    and (rim.excess == 0 or survey.puddles[index].heaped > 0.0)
    and (is_read_at(dish.lips().0, rim, survey, index, around)
      or is_read_at(dish.lips().1, rim, survey, index, around))
}

spec fn is_read_at(lip: Vector, rim: Rim, survey: Survey, index: Int, around: Pool) -> Bool {
  identical(rim.lower_lip, lip.y)
    and identical(rim.inside, level_at(survey, :dish(index), lip))
    and identical(rim.outside, level_at(survey, around, lip))
}

// Whether water may pass from one pool to another, over the rim of whichever is in the other.
spec fn may_pass(dishes: [Dish], survey: Survey, from: Pool, to: Pool) -> Bool {
  may_enter = to is :dish(index)
    and 0 <= index < dishes.size
    and is_around(survey, index, from)
    and is_downhill(dishes[index], survey, from, to)
  may_leave = from is :dish(index)
    and 0 <= index < dishes.size
    and is_around(survey, index, to)
    and (is_downhill(dishes[index], survey, from, to) or survey.puddles[index].heaped > 0.0)
  may_enter or may_leave
}

pub spec fn may_give(dishes: [Dish], survey: Survey, index: Int) -> Bool {
  opaque
  any other: Pool { may_pass(dishes, survey, :dish(index), other) }
}

pub spec fn may_take(dishes: [Dish], survey: Survey, index: Int) -> Bool {
  opaque
  any other: Pool { may_pass(dishes, survey, other, :dish(index)) }
}

spec fn is_downhill(dish: Dish, survey: Survey, from: Pool, to: Pool) -> Bool {
  is_over(dish.lips().0, survey, from, to) or is_over(dish.lips().1, survey, from, to)
}

spec fn is_over(lip: Vector, survey: Survey, from: Pool, to: Pool) -> Bool {
  level_at(survey, from, lip) > lip.y and level_at(survey, from, lip) > level_at(survey, to, lip)
}

// Whichever way a true Rim flows, each dish that it joins may play its part.
pub proof fn flows_fairly(rim: Rim, survey: Survey, index: Int, dishes: [Dish], around: Pool) {
  require 0 <= index < dishes.size, is_true_rim(rim, survey, index, dishes[index], around)
  claim if rim.flow() == :inward { may_take(dishes, survey, index) }
  claim if rim.flow() == :outward { may_give(dishes, survey, index) }
  claim if rim.flow() == :inward and around is :dish(host) { may_give(dishes, survey, host) }
  claim if rim.flow() == :outward and around is :dish(host) { may_take(dishes, survey, host) }

  prove if rim.flow() == :inward { may_pass(dishes, survey, around, :dish(index)) }
  prove if rim.flow() == :outward { may_pass(dishes, survey, :dish(index), around) }
}
