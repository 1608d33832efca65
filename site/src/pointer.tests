import test_tabs { BrowserTab, css, wait }
import ./page_helpers {
  canvas, empty_sink, is_water_at, liters, move_finger, open_page, open_touch_screen, pixels,
  point_to, press_at, scrolled, still_page,
}

with test_tabs

fn hint(tab: BrowserTab) -> Text { tab.texts(css(".hint")).join("") }

test "holding the bowl's rim swamps it" {
  tab = still_page()
  point_to(tab, 12.7, 22.0)
  expect hint(tab).starts_with("Hold to press on this rim")
  tab.pointer_down()
  wait(3s)
  tab.pointer_up()
  wait(2s)
  expect liters(tab).dishes > 2.1 and is_water_at(tab, 5.5, 17.0)
}

test "a bowl is carried with its puddle, and poured out by the wheel" {
  tab = still_page()
  press_at(tab, 5.5, 19.0)
  point_to(tab, 18.0, 41.0)
  wait(3s)
  expect liters(tab).dishes == 1.62 and is_water_at(tab, 18.0, 38.8)
  for _ in 0..8 { tab.scroll_by(canvas(), 0.0, 100.0) }
  wait(3s)
  expect liters(tab).dishes == 1.5
}

test "the faucet follows a drag, and the stream follows the faucet" {
  tab = open_page()
  tab.type("Tap", "100")
  press_at(tab, 20.0, 47.0)
  point_to(tab, -45.0, 20.0)
  tab.pointer_up()
  wait(2s)
  expect tab.value("Faucet") == "-31"
  expect is_water_at(tab, -31.0, 35.0) and not is_water_at(tab, 20.0, 35.0)
}

test "the lever opens as far as it's dragged, and a click shuts it" {
  tab = still_page()
  press_at(tab, 9.6, 30.7)
  point_to(tab, 4.0, 45.0)
  tab.pointer_up()
  expect tab.value("Tap") == "100"
  press_at(tab, 5.2, 36.5)
  tab.pointer_up()
  expect tab.value("Tap") == "0"
}

test "a click on the shut lever opens the tap halfway, and so does T" {
  tab = empty_sink()
  press_at(tab, 9.6, 30.7)
  tab.pointer_up()
  expect tab.value("Tap") == "50"
  wait(5s)
  tab.press("t")
  expect tab.value("Tap") == "0"
  wait(1s)
  expect liters(tab).tap == 2.0
  tab.press("t")
  expect tab.value("Tap") == "50"
}

test "the wheel scrolls the page over the picture, unless a dish is in the hand" {
  tab = open_page()
  tab.resize(1280, 600)
  tab.scroll_by(canvas(), 0.0, 100.0)
  expect scrolled(tab) == 100.0
  tab.press("g")
  tab.scroll_by(canvas(), 0.0, -100.0)
  expect scrolled(tab) == 100.0
}

test "a click pulls the plug, and another puts it back" {
  tab = open_page()
  press_at(tab, 0.0, 0.5)
  tab.pointer_up()
  expect tab.is_visible("Plug the sink")
  press_at(tab, -5.0, 21.0)
  tab.pointer_up()
  expect tab.is_visible("Pull the plug")
}

fn finger_on_bowl() -> BrowserTab {
  tab = open_touch_screen()
  wait(2s)
  (across, down) = pixels(tab, 5.5, 19.0)
  tab.finger_down(canvas(), across, down)
  move_finger(tab, 8.0, 41.0)
  wait(3s)
  expect is_water_at(tab, 8.0, 38.8)
  tab
}

test "a second finger turns the dish, and lifting it doesn't drop the dish" {
  tab = finger_on_bowl()
  (across, down) = pixels(tab, 8.0, 31.0)
  tab.finger_down(canvas(), across, down, finger: 2)
  move_finger(tab, 18.0, 41.0, finger: 2)
  move_finger(tab, 12.0, 50.0, finger: 2)
  tab.finger_up(finger: 2)
  wait(3s)
  expect liters(tab).dishes == 1.5 and hint(tab).starts_with("Drag to carry it")
}

test "a touch that's interrupted drops the dish" {
  tab = finger_on_bowl()
  tab.cancel_touch()
  wait(1s)
  expect not is_water_at(tab, 8.0, 38.8) and hint(tab).starts_with("Drag a dish")
}
