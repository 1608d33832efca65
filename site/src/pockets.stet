// Trapped air. A dish that's cut off from the air outside has a pocket, and counts the air in it in
// `Dish.air`, which is the only record of air that there is. It burps whatever it loses, whether
// water or a guest pushed that out. No air can get to the room that a guest leaves behind, so the
// dish draws in water for it.
//
// A guest that's open in a host's pocket, like a cup that's afloat under a pot, keeps no count. Its
// air is just the room in it, and what it gains or loses is taken from the host's count or added to
// that.
import ./dish { Dish }
import ./mouth { Mouth }
import ./news { Burp }
import ./numbering { new_number }
import ./partitions { Side }
import ./room { amount_of, area_of }
import ./survey { Survey, poses_of }
import ./water { Microliters, Pool }

// Water that wouldn't cover a mouth this deep, in centimeters, can't hold air in against a guest.
// A dish ships a film like that just by being pushed under.
const thinnest_seal = 0.4

// A smaller area than this, which holds 5 mL, counts as no air at all.
pub const least_air = 0.5

// What a dish held as a tick began, and what then came in, which is negative for what went out.
pub data Passage { mouth: Mouth, held: Microliters, gained: Int }

// An area of air that has passed through a dish's mouth.
type Breath = let_out(F64) | drew_in(F64)

// Brings each dish's air up to date after the tick's crossings, and returns what has left under
// water.
pub fn count_air(edit dishes: [Dish], passages: [Passage], survey: Survey) -> List<Burp> {
  // Which dishes have pockets is settled first, since that decides where any air goes.
  breaths = passages.map(passage => passage.recount(edit dishes, survey))
  var burps = List<Burp>()
  for i, passage in passages {
    breath = breaths[i] else continue
    trade_with_pocket(edit dishes, passage.mouth, breath, survey)
    if burp_of(passage.mouth, breath) is some(burp) { burps.push(burp) }
  }

  burps
}

// Starts, updates or ends the count of this passage's dish, and returns any air that has passed.
fn Passage.recount(self, edit dishes: [Dish], survey: Survey) -> Breath? {
  is_open_to_air = not @mouth.is_under_water() and not is_starved(@mouth, dishes)
  edit dish = dishes[@mouth.dish]
  if is_open_to_air {
    // As it opens, it takes in the air that it lacked.
    dish.air = none
    return if @mouth.rim.shortfall > 0 { :drew_in(area_of(@mouth.rim.shortfall)) } else { none }
  }

  if dish.air is not none and @holds_air_in(dish) { return none }
  free = survey.room_left(@mouth.dish)
  had = dish.air else free
  kept = min(had, max(free - area_of(max(@gained, 0)), 0.0))
  dish.air = kept
  if kept < had { :let_out(had - kept) } else { none }
}

// A guest lets air out into the pocket that it opens on, and draws it in from there.
fn trade_with_pocket(edit dishes: [Dish], mouth: Mouth, breath: Breath, survey: Survey) {
  host = pocket_of(vent(mouth, survey), dishes, survey) else return
  air = air_in_pocket(dishes[host])
  dishes[host].air = match breath {
    :let_out(area) => air + area
    :drew_in(area) => max(air - area, 0.0)
  }
}

fn burp_of(mouth: Mouth, breath: Breath) -> Burp? {
  :let_out(area) = breath else return none
  if not mouth.is_under_water() or amount_of(area) == 0 { return none }
  Burp { dish: mouth.dish, point: mouth.upper_lip, area, surface: mouth.rim.outside }
}

// Makes a change that moves the levels, and has each pocket's count of air follow it. `change` is
// given the survey so far, and returns the new one. `gone` is the dish that it puts away, if any.
pub fn keep_air_through(
  edit dishes: List<Dish>,
  edit survey: Survey,
  change: fn(edit List<Dish>, Survey) -> Survey,
  gone: Int? = none,
) {
  pockets = pockets_opened_on(dishes, survey)
  later = change(edit dishes, survey)
  share_air(edit dishes, pockets, survey, later, gone)
  survey = later
}

// For each dish that has no count of its own, the dish whose pocket its air is part of, if any.
fn pockets_opened_on(dishes: [Dish], survey: Survey) -> List<Int?> {
  List.filled_by(dishes.size, index => {
    if dishes[index].air is none { pocket_of(:dish(index), dishes, survey) } else { none }
  })
}

// Whatever room an open guest has lost, to water or to a guest of its own, is air that it has put
// out into its host's pocket. Whatever it has gained came from there. `pockets` and `earlier` have
// the dishes' numbers from before any was put away.
fn share_air(edit dishes: [Dish], pockets: [Int?], earlier: Survey, later: Survey, gone: Int?) {
  claim identical(poses_of(dishes), poses_of(old dishes))

  for earlier_guest, pocket in pockets {
    invariant identical(poses_of(dishes), poses_of(old dishes))

    host = new_number(pocket else continue, gone) else continue
    guest = new_number(earlier_guest, gone) else continue

    // A partition that comes or goes moves no air. It only changes how much of the room is counted.
    if wet_sides_of(guest, later) != wet_sides_of(earlier_guest, earlier) { continue }
    together = earlier.room_left(earlier_guest) + air_in_pocket(dishes[host])
    space = later.room_left(guest)
    dishes[host].air = max(together - space, 0.0)

    // Room that the pocket has no air for is a shortfall.
    if space > together { dishes[guest].air = together }
  }
}

fn wet_sides_of(dish: Int, survey: Survey) -> List<Side?> {
  survey.partitions[dish].map(partition => partition.wet_side)
}

fn air_in_pocket(host: Dish) -> F64 { host.air else panic("a pocket's air is counted") }

// The dish that keeps count of the air over a pool, or none if that air is open to the sky.
fn pocket_of(start: Pool, dishes: [Dish], survey: Survey) -> Int? {
  var pool = start
  for _ in 0..dishes.size {
    :dish(index) = pool else break
    if dishes[index].air is not none { return index }
    if survey.hosts[index].is_empty() { break }
    pool = vent(Mouth(index, dishes[index], survey), survey)
  }

  none
}

// The pool that a dish's air goes to. It leaves by the upper lip, which may stand clear of the host
// that the rest of the dish is in.
fn vent(mouth: Mouth, survey: Survey) -> Pool {
  beside = survey.pool_beside(mouth.dish, mouth.upper_lip)
  is_wet = mouth.is_under_water() or survey.basin(beside).surface.depth_of(mouth.upper_lip) > 0.0
  if is_wet { mouth.around } else { beside }
}

// A drowned host's level dips while it makes up a shortfall, but it has no air to give its guests.
// Nor can one make up a guest's shortfall with more air than it has.
fn is_starved(mouth: Mouth, dishes: [Dish]) -> Bool {
  mouth.around is :dish(host)
    and dishes[host].air is some(air)
    and air < least_air + area_of(mouth.rim.shortfall)
}

// Whether a guest would only squeeze a dish's air, and not push it out under the lip. One that
// faces up has nowhere to keep any.
fn Passage.holds_air_in(self, dish: Dish) -> Bool {
  dish.facing().y < 0.0
    and @mouth.rim.inside >= @mouth.rim.upper_lip
    and area_of(@held) >= thinnest_seal * dish.mouth_width()
}
