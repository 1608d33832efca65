import test_tabs { BrowserTab, css, wait }
import ./page_helpers {
  canvas, chosen, is_paused, is_water_at, liters, open_page, panels, pixels, point_to, press_at,
}

with test_tabs

// The ticket's case 1.
fn paused_stream() -> BrowserTab {
  tab = open_page()
  tab.click("Empty sink")
  tab.type("Tap", "100")
  wait(10s)
  tab.click("Pause")
  tab
}

test "a paused stream hangs in the air" {
  set_time_limit(120s)
  tab = paused_stream()
  before = liters(tab)
  expect is_paused(tab) and before.tap.is_near(8.0, 0.1) and before.falling.is_near(0.2, 0.05)
  tab.set_frame_rate(1)
  wait(2m)
  expect liters(tab) == before and is_water_at(tab, -14.0, 30.0)

  // The time that was paused isn't made up.
  tab.set_frame_rate(12)
  tab.click("Play")
  wait(1s)
  expect not is_paused(tab) and liters(tab).tap.is_near(8.8, 0.2)
}

test "the sign is in the picture, and under the floor of the sink" {
  tab = open_page()
  tab.resize(each(1280, 360), 800)
  tab.press("k")
  (sign, picture) = (tab.bounding_box(css(".sign")), tab.bounding_box(canvas()))
  expect picture.y + pixels(tab, 0.0, 0.0).1 < sign.y
  expect sign.y + sign.height < picture.y + picture.height
}

test "a pause lets go of a dish, which stays put until play goes on" {
  tab = open_page()
  press_at(tab, 5.5, 19.0)
  point_to(tab, 8.0, 41.0)
  wait(3s)
  tab.press("k")
  point_to(tab, -20.0, 35.0)
  wait(2s)
  expect is_paused(tab) and chosen(tab)[..2] == ["Bowl", "Falling"] and is_water_at(tab, 8.0, 38.8)
  tab.press("k")
  wait(1s)
  expect chosen(tab)[1] != "In your hand" and not is_water_at(tab, 8.0, 38.8)
}

test "looking at the dishes doesn't end a pause" {
  tab = open_page()
  tab.press("k")
  expect panels(tab).map(panel => panel[0]) == ["Pot", "Cup", "Bowl", "Glass"]
  press_at(tab, -30.0, 45.0)
  tab.pointer_up()
  for key in ["n", "u"] { tab.press(key) }
  expect is_paused(tab)
}

test "doing anything to the sink ends a pause" {
  set_time_limit(120s)
  tab = open_page()
  for key in ["1", "g", "z", "q", "backspace", "t", "a", "p"] {
    tab.press("k")
    expect is_paused(tab)
    tab.press(key)
    expect not is_paused(tab)
  }

  tab.press("k")
  tab.click("After lunch")
  expect not is_paused(tab)
  tab.press("k")
  press_at(tab, 5.5, 19.0)
  expect not is_paused(tab) and chosen(tab)[..2] == ["Bowl", "In your hand"]
}
