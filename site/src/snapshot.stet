// A sink as it's kept in the browser or sent in a link. It has all that the next tick depends on,
// so the sink that comes back goes on exactly as the one that was saved.
import ./contacts { Contacts, SavedContact }
import ./dish { Dish, SavedDish }
import ./inspection
import ./plumbing { Plumbing, TapSetting }
import ./polygon
import ./saved_partitions { SavedPartition, restored_partitions, save_partitions }
import ./sink { Sink }
import ./survey { Survey, restored_hosts }
import ./water { Drop, Microliters, Water }

pub data Snapshot {
  dishes: List<SavedDish>,
  hosts: List<List<Int>>,
  partitions: List<SavedPartition>,
  contacts: List<SavedContact>,
  seconds_alone: F64,
  from_tap: Microliters,
  in_sink: Microliters,
  in_dishes: List<Microliters>,
  falling: List<Drop>,
  drained: Microliters,
  tap: TapSetting,
  is_plugged: Bool,
  spout_x: F64,
  aim: F64,
  last_touched: Int = 0,
  is_linked: Bool = false,
  // The first version of the page could count air that a dish never had.
  may_have_false_air: Bool = false,
}

pub fn Snapshot.new(sink: Sink) -> Snapshot {
  (water, plumbing) = (sink.water, sink.plumbing)
  Snapshot {
    dishes: sink.dishes.map(dish => dish.saved()),
    hosts: sink.survey.hosts,
    partitions: save_partitions(sink.survey.partitions),
    contacts: sink.contacts.saved(),
    seconds_alone: sink.seconds_alone,
    from_tap: water.from_tap,
    in_sink: water.in_sink,
    in_dishes: water.in_dishes,
    falling: water.falling,
    drained: water.drained,
    tap: plumbing.tap,
    is_plugged: plumbing.is_plugged,
    spout_x: plumbing.spout_x,
    aim: plumbing.aim,
  }
}

// It's none if no play could have given it.
pub fn Snapshot.sink(self) -> Sink? {
  claim if result is some(sink) { sink.dishes.size <= 12 and sink.hand is none }
  claim if result is some(sink) {
    every dish in sink.dishes {
      dish.position.x.abs() <= 38.0 and 0.0 <= dish.position.y <= 150.0
    }
  }

  // Nothing is made up to balance the books.
  claim if result is some(sink) {
    sink.water.from_tap == @from_tap
      and sink.water.in_sink == @in_sink
      and sink.water.in_dishes == @in_dishes
      and sink.water.drained == @drained
  }

  if not inspection.is_in_range(self) { return none }
  var dishes = @dishes.map(dish => dish.restored())
  water = try Water.restored(@from_tap, @in_sink, @in_dishes, @falling, @drained)
  hosts = try restored_hosts(@hosts, dishes)
  partitions = try restored_partitions(@partitions, dishes)
  contacts = try Contacts.restored(@contacts, dishes)
  if @may_have_false_air {
    forget_false_air(edit dishes, Survey(dishes, water, hosts, partitions))
  }

  var plumbing = Plumbing(@spout_x)
  plumbing.swing_to(@aim)
  plumbing.tap = @tap
  plumbing.is_plugged = @is_plugged
  sink = Sink.restored(dishes, water, hosts, partitions, plumbing, contacts, @seconds_alone)
  if inspection.fits_kitchen(sink) { sink } else { none }
}

// Mends a sink that the first version saved. It cuts each count of air down to the most that its
// dish could have, without any bubbles. That's the room in it, and if it faces down, what its
// guests have squeezed too.
fn forget_false_air(edit dishes: [Dish], survey: Survey) {
  for index, edit dish in dishes {
    taken = survey.puddles[index].guests.sum(guest => polygon.area(guest.hull))
    most = survey.room_left(index) + if dish.facing().y < 0.0 { taken } else { 0.0 }
    dish.air = dish.air.map(air => min(air, most))
  }
}
