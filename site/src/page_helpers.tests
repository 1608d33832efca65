// What any test of the page may need. Points are in centimeters from the middle of the sink's
// floor.
import test_tabs { BrowserTab, css, open_blank_tab, open_tab, wait }

// Frames are slow to draw in a test, and the simulation runs the same at any rate.
pub fn open_page(address: Str = "/", browser: Str = "tab") -> BrowserTab {
  tab = open_tab(address, browser: browser)
  tab.resize(1280, 800)
  tab.set_frame_rate(12)
  tab
}

// The same, on a screen that takes fingers. Without a size, it's as large as the browser makes it.
pub fn open_touch_screen(size: (Int, Int)? = none) -> BrowserTab {
  tab = open_blank_tab()
  tab.add_touch_screen()
  if size is some((width, height)) { tab.resize(width, height) }
  tab.visit("/")
  tab.set_frame_rate(12)
  tab
}

// The first scene, once it has settled with the tap shut. Its bowl holds 0.12 L, and has its middle
// at (5.5, 18).
pub fn still_page() -> BrowserTab {
  tab = open_page()
  tab.type("Tap", "0")
  wait(2s)
  tab
}

pub fn empty_sink() -> BrowserTab {
  tab = open_page()
  tab.click("Empty sink")
  tab
}

// A small picture is much quicker to draw.
pub fn wait_long(tab: BrowserTab, time: Duration) {
  tab.resize(360, 740)
  wait(time)
  tab.resize(1280, 800)
}

pub fn canvas() -> Text { css("#sink") }

// How far down the page has been scrolled, in pixels.
pub fn scrolled(tab: BrowserTab) -> F64 { -tab.bounding_box(css("main")).y }

pub fn dish_count(tab: BrowserTab) -> Int {
  words = tab.name_of(canvas()).split(' ').list()
  words.filter_map(word => word.to_int()).first() else panic("the picture's name has no count")
}

// Where a point in the kitchen is on the canvas, in pixels. The picture is 100 cm across.
pub fn pixels(tab: BrowserTab, x: F64, y: F64) -> (F64, F64) {
  scale = tab.bounding_box(canvas()).width / 100.0
  ((x + 50.0) * scale, (56.0 - y) * scale)
}

pub fn point_to(tab: BrowserTab, x: F64, y: F64) {
  (across, down) = pixels(tab, x, y)
  tab.point_at(canvas(), across, down)
}

pub fn press_at(tab: BrowserTab, x: F64, y: F64) {
  point_to(tab, x, y)
  tab.pointer_down()
}

pub fn move_finger(tab: BrowserTab, x: F64, y: F64, finger: Int = 1) {
  (across, down) = pixels(tab, x, y)
  tab.finger_move(canvas(), across, down, finger: finger)
}

// Drags a dish in at `x`, through some heights with a pause at each. It's still held at the end.
pub fn drag_from_rack(
  tab: BrowserTab,
  label: Str,
  x: F64,
  heights: [F64],
  pause: Duration? = none,
) {
  tab.hover(label)
  tab.pointer_down()
  for y in heights {
    point_to(tab, x, y)
    if pause is some(time) { wait(time) }
  }
}

// Drags a dish in and lets go at once, so that it falls from just above whatever is at `x`. It then
// has four seconds to settle.
pub fn drop_at(tab: BrowserTab, label: Str, x: F64) {
  drag_from_rack(tab, label, x, [1.0])
  tab.pointer_up()
  wait(4s)
}

pub fn is_water_at(tab: BrowserTab, x: F64, y: F64) -> Bool {
  (across, down) = pixels(tab, x, y)
  color = tab.color_at(canvas(), across, down)
  color.a > 100 and color.b > color.r + 60
}

// How much more blue than red a point is. Unlike is_water_at, this notices water behind a glass.
pub fn blueness_at(tab: BrowserTab, x: F64, y: F64) -> Int {
  (across, down) = pixels(tab, x, y)
  color = tab.color_at(canvas(), across, down)
  Int(color.b) - Int(color.r)
}

// What the chosen dish's panel says: its name, its footing and what it holds.
pub fn chosen(tab: BrowserTab) -> List<Text> { tab.texts(css(".chosen h2 span, .chosen p")) }

// The ledger's figures, in liters.
pub data Liters { sink: F64, dishes: F64, falling: F64, drain: F64, tap: F64 }

pub fn liters(tab: BrowserTab) -> Liters {
  figures = tab.texts(css(".ledger dd")).filter_map(text => text.strip_suffix(" L")?.to_float())
  [sink, dishes, falling, drain, tap] = figures else panic("the ledger has five figures")
  Liters { sink, dishes, falling, drain, tap }
}

// The panel of every dish, starting with the chosen one.
pub fn panels(tab: BrowserTab) -> List<List<Text>> {
  List.filled_by(dish_count(tab), _ => {
    panel = chosen(tab)
    tab.click("Next dish")
    panel
  })
}

pub fn click_top_up(tab: BrowserTab, times: Int, apart: Duration) {
  for _ in 0..times {
    tab.click("Top up")
    wait_long(tab, apart)
  }
}

pub fn is_paused(tab: BrowserTab) -> Bool {
  expect tab.is_visible("Paused") == tab.is_visible("Play")
  expect tab.is_visible("Pause") != tab.is_visible("Play")
  tab.is_visible("Paused")
}

// Holds the first scene's bowl by its rim until it sinks, which takes 3 seconds, and waits 3 more.
pub fn swamp_bowl(tab: BrowserTab) {
  press_at(tab, 12.7, 22.0)
  wait(3s)
  tab.pointer_up()
  wait(3s)
}

// Leaves a sink that no scene starts as, so that it can be told when it comes back.
pub fn leave_three_glasses(tab: BrowserTab) {
  tab.click("Last orders")
  tab.click("Put away")
  wait_long(tab, 10s)
}

pub fn has_three_glasses(tab: BrowserTab) -> Bool {
  glass: List<Text> = ["Glass", "Afloat in the sink", "0.00 L of water, 0.57 L of trapped air"]
  panels(tab) == [glass, glass, glass]
    and liters(tab) == Liters { sink: 15.0, dishes: 0.0, falling: 0.0, drain: 0.0, tap: 15.0 }
}

// What the page says of a link or a kept sink that it refuses.
pub const not_opened = "That sink couldn't be opened"
