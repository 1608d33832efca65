// Phones that are held sideways. Points are in pixels from the screen's top left corner.
import test_tabs { BoundingBox, BrowserTab, css, wait }
import ./page_helpers {
  canvas, chosen, dish_count, is_paused, liters, open_page, open_touch_screen, pixels, scrolled,
}

with test_tabs

data Phone { tab: BrowserTab, width: F64, height: F64 }

fn Phone.new(width: Int, height: Int) -> Phone {
  Phone { tab: open_touch_screen(size: (width, height)), width: F64(width), height: F64(height) }
}

fn Phone.put_finger(self, x: F64, y: F64) { @tab.finger_down(css("main"), x, y + scrolled(@tab)) }
fn Phone.slide_finger(self, x: F64, y: F64) { @tab.finger_move(css("main"), x, y + scrolled(@tab)) }

// Swipes up the screen, or down it for a negative distance. Returns how far the page went.
fn Phone.swipe(self, x: F64, distance: F64) -> ignorable F64 {
  before = scrolled(@tab)
  @put_finger(x, (@height + distance) / 2.0)
  @slide_finger(x, (@height - distance) / 2.0)
  @tab.finger_up()
  scrolled(@tab) - before
}

// The box round the rack and the picture, where a finger drags dishes and doesn't scroll.
fn Phone.play_area(self) -> BoundingBox {
  (rack, picture) = (@tab.bounding_box(css(".rack")), @tab.bounding_box(canvas()))
  x = min(rack.x, picture.x)
  right = max(rack.x + rack.width, picture.x + picture.width)
  BoundingBox { x, y: rack.y, width: right - x, height: picture.y + picture.height - rack.y }
}

fn Phone.shows(self, box: BoundingBox) -> Bool {
  0.0 <= box.x <= @width - box.width and 0.0 <= box.y <= @height - box.height
}

// Swipes beside the picture until a box is in the middle of the screen, or the page has ended. The
// page follows a finger once that has gone 15 pixels.
fn Phone.swipe_to(self, box: BoundingBox) {
  goal = scrolled(@tab) + box.y + (box.height - @height) / 2.0
  loop {
    left = goal - scrolled(@tab)
    distance = (min(left.abs(), 200.0) + 15.0).copysign(left)
    if left.abs() < 3.0 or @swipe(@width - 44.0, distance) == 0.0 { return }
  }
}

fn Phone.reach_and_tap(self, control: Str) {
  @swipe_to(@tab.bounding_box(control))
  expect @shows(@tab.bounding_box(control))
  @tab.tap(control)
}

fn sideways() -> Phone {
  (width, height) = each((844, 390), (800, 360), (667, 375), (932, 430))
  Phone(width, height)
}

test "a sideways phone shows the rack with the whole picture, and each control is in reach" {
  set_time_limit(300s)
  phone = sideways()
  tab = phone.tab
  phone.swipe_to(phone.play_area())
  expect phone.shows(phone.play_area()) and tab.bounding_box(canvas()).width >= 370.0
  expect not tab.overflows_horizontally(css("html"))

  phone.reach_and_tap("Pause")
  expect is_paused(tab)
  before = liters(tab).tap
  phone.reach_and_tap("Top up")
  expect not is_paused(tab) and liters(tab).tap > before + 0.09
  phone.reach_and_tap("Empty sink")
  expect dish_count(tab) == 0
}

test "a sideways phone is swiped to the page's end and back, on both edges of a 44 pixel strip" {
  set_time_limit(300s)
  phone = sideways()
  edges = [phone.width - 44.0, phone.width - 1.0]
  while edges.all(x => phone.swipe(x, 60.0) > 0.0) {}
  expect scrolled(phone.tab).is_near(phone.tab.bounding_box(css("main")).height - phone.height, 1.0)
  while edges.all(x => phone.swipe(x, -60.0) < 0.0) {}
  expect scrolled(phone.tab) == 0.0
}

// Whether the rack and the picture fit together, and leave room to swipe beside them or above.
fn Phone.has_room(self) -> Bool {
  area = @play_area()
  area.height <= @height
    and max(@width - area.x - area.width, @height - area.height) >= 44.0
    and not @tab.overflows_horizontally(css("html"))
}

test "no touch screen, either way up, is filled by what can't be swiped" {
  set_time_limit(300s)
  tab = Phone(390, 844).tab
  tab.click("Pause")
  var cramped = List<(Int, Int)>()
  for long in [480, 568, 639, 640, 667, 740, 800, 860, 861, 932, 1024, 1366] {
    for short in [320, 360, 390, 430, 480, 481, 540, 600, 700, 820].filter(it => it < long) {
      for (width, height) in [(long, short), (short, long)] {
        tab.resize(width, height)
        phone = Phone { tab, width: F64(width), height: F64(height) }
        if not phone.has_room() { cramped.push((width, height)) }
      }
    }
  }

  expect cramped == []
}

// Where a point in the kitchen is on the screen.
fn Phone.spot(self, x: F64, y: F64) -> (F64, F64) {
  picture = @tab.bounding_box(canvas())
  (across, down) = pixels(@tab, x, y)
  (picture.x + across, picture.y + down)
}

fn Phone.slide_to(self, x: F64, y: F64) {
  (across, down) = @spot(x, y)
  @slide_finger(across, down)
}

test "dragging a dish on a sideways phone doesn't scroll the page" {
  set_time_limit(300s)
  phone = Phone(844, 390)
  tab = phone.tab
  phone.swipe_to(phone.play_area())
  expect phone.shows(phone.play_area())
  before = scrolled(tab)

  tab.finger_down("Cup", 20.0, 20.0)
  phone.slide_to(19.0, 19.0)
  tab.finger_up()
  wait(3s)
  (across, down) = phone.spot(-15.0, 13.0)
  phone.put_finger(across, down)
  phone.slide_to(-15.0, 23.0)
  wait(1s)
  expect dish_count(tab) == 5 and chosen(tab)[..2] == ["Pot", "In your hand"]
  expect scrolled(tab) == before
}

fn picture_size(tab: BrowserTab) -> (F64, F64) {
  picture = tab.bounding_box(canvas())
  (picture.width.round(), picture.height.round())
}

test "an upright phone and a large touch screen aren't laid out as a sideways phone" {
  expect picture_size(Phone(390, 844).tab) == (371.0, 237.0)
  expect picture_size(Phone(1280, 800).tab) == (825.0, 528.0)
}

test "a desktop window isn't taken for a phone, however low it is" {
  tab = open_page()
  expect picture_size(tab) == (825.0, 528.0)
  tab.resize(844, 390)
  expect picture_size(tab) == (825.0, 528.0)
}
