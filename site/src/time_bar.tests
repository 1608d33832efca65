import test_tabs { BrowserTab, css, wait }
import ./page_helpers {
  canvas, chosen, dish_count, empty_sink, is_paused, is_water_at, liters, open_page, panels, pixels,
  point_to, press_at, still_page, swamp_bowl, wait_long,
}

with test_tabs

// The tap has run wide open into the empty sink for ten seconds, which is 8 L.
fn paused_stream() -> BrowserTab {
  tab = empty_sink()
  tab.type("Tap", "100")
  wait_long(tab, 10s)
  tab.click("Pause")
  tab
}

fn how_far(tab: BrowserTab) -> Text { tab.texts(css(".how-far")).join("") }

test "a paused stream hangs in the air" {
  set_time_limit(300s)
  tab = paused_stream()
  before = liters(tab)
  expect is_paused(tab) and before.tap.is_near(8.0, 0.1) and before.falling.is_near(0.2, 0.05)
  tab.set_frame_rate(1)
  wait(2m)
  expect liters(tab) == before and is_water_at(tab, -14.0, 30.0)

  // The time that was paused isn't made up.
  tab.set_frame_rate(12)
  tab.click("Play")
  wait(1s)
  expect not is_paused(tab) and liters(tab).tap.is_near(8.8, 0.2)
}

test "the Paused sign is in the picture, and under the floor of the sink" {
  set_time_limit(300s)
  tab = open_page()
  tab.resize(each(1280, 360), 800)
  tab.press("k")
  (sign, picture) = (tab.bounding_box(css(".sign")), tab.bounding_box(canvas()))
  expect picture.y + pixels(tab, 0.0, 0.0).1 < sign.y
  expect sign.y + sign.height < picture.y + picture.height
}

test "a pause lets go of a dish, which stays put until play goes on" {
  set_time_limit(300s)
  tab = open_page()
  press_at(tab, 5.5, 19.0)
  point_to(tab, 8.0, 41.0)
  wait(3s)
  tab.press("k")
  point_to(tab, -20.0, 35.0)
  wait(2s)
  expect is_paused(tab) and chosen(tab)[..2] == ["Bowl", "Falling"] and is_water_at(tab, 8.0, 38.8)
  tab.press("k")
  wait(1s)
  expect chosen(tab)[1] != "In your hand" and not is_water_at(tab, 8.0, 38.8)
}

test "looking at the dishes doesn't end a pause" {
  set_time_limit(300s)
  tab = open_page()
  tab.press("k")
  expect panels(tab).map(panel => panel[0]) == ["Pot", "Cup", "Bowl", "Glass"]
  press_at(tab, -30.0, 45.0)
  tab.pointer_up()
  for key in ["n", "u"] { tab.press(key) }
  expect is_paused(tab)
}

test "doing anything to the sink ends a pause" {
  set_time_limit(300s)
  tab = open_page()
  for key in ["1", "g", "z", "q", "backspace", "t", "a", "p"] {
    tab.press("k")
    expect is_paused(tab)
    tab.press(key)
    expect not is_paused(tab)
  }

  tab.press("k")
  tab.click("After lunch")
  expect not is_paused(tab)
  tab.press("k")
  press_at(tab, 5.5, 19.0)
  expect not is_paused(tab) and chosen(tab)[..2] == ["Bowl", "In your hand"]
}

test "J and L go to and fro, and the later moments are forgotten once play goes on" {
  set_time_limit(300s)
  tab = paused_stream()
  latest = liters(tab)
  for _ in 0..5 { tab.press("j") }
  expect how_far(tab) == "5 seconds back"
    and tab.value("Time") == "-5"
    and tab.value("Tap") == "100"
  expect liters(tab).tap.is_near(latest.tap - 4.0, 0.001)
  for _ in 0..6 { tab.press("l") }
  expect how_far(tab) == "Now" and liters(tab) == latest
  for _ in 0..3 { tab.press("j") }
  poured = liters(tab).tap
  expect poured.is_near(5.6, 0.1)

  tab.type("Tap", "0")
  wait(1s)
  expect not is_paused(tab) and how_far(tab) == "Now" and liters(tab).sink == poured

  // The focus is still on the tap's slider.
  tab.press("l")
  expect is_paused(tab) and how_far(tab) == "Now" and liters(tab).sink == poured
  for _ in 0..2 { tab.press("j") }
  expect tab.value("Tap") == "100"
  for _ in 0..7 {
    tab.press("j")
    expect liters(tab).tap < poured or dish_count(tab) == 4
  }

  // That's the far end, where the page began.
  expect dish_count(tab) == 4 and tab.value("Time") == tab.attribute("Time", "min")
}

test "water that went down the drain is wound back up it" {
  set_time_limit(300s)
  tab = paused_stream()
  tab.type("Tap", "0")
  wait(5s)
  filled = liters(tab)
  tab.click("Pull the plug")
  wait_long(tab, 15s)
  expect liters(tab).drain == filled.tap
  tab.type("Time", "-17")
  expect is_paused(tab) and tab.is_visible("Pull the plug") and is_water_at(tab, 20.0, 9.0)
  expect liters(tab) == filled and filled.sink.is_near(8.0, 0.1) and filled.drain == 0.0
  tab.click("Play")
  wait_long(tab, 1m)
  expect liters(tab) == filled
}

test "low tide is wound back and played again, and the slider reaches back a minute" {
  set_time_limit(300s)
  tab = open_page()
  tab.click("Low tide")
  wait_long(tab, 30s)
  tab.click("Pause")
  (figures, words) = (liters(tab), panels(tab))
  expect figures.tap.is_near(9.6, 0.1)
  expect words.map(panel => panel[1])
    == ["Afloat in the sink", "Resting in the pan", "Afloat in the sink", "Afloat in the sink"]

  tab.type("Time", "-20")
  expect liters(tab).tap.is_near(figures.tap - 6.4, 0.001)
  tab.click("Play")
  wait_long(tab, 20s)
  tab.click("Pause")
  expect liters(tab) == figures and panels(tab) == words

  tab.click("Play")
  wait_long(tab, 1m)
  tab.press_in("Time", "home")
  tab.press("j")
  expect how_far(tab) == "60 seconds back" and tab.value("Time") == "-60"
  tab.press("right")
  expect how_far(tab) == "59.9 seconds back"
  tab.press("l")
  expect tab.value("Time") == "-58.9"
}

test "a swamped bowl is wound back past a start over, and its feat stays won" {
  set_time_limit(300s)
  tab = still_page()
  swamp_bowl(tab)
  expect chosen(tab) == ["Bowl", "Sunk in the sink", "0.69 L of water"] and tab.is_visible("1 of 8")
  tab.click("Empty sink")
  wait(1s)

  tab.type("Time", "-7.5")
  dishes = panels(tab)
  expect dishes.size == 4 and dishes[0] == ["Pot", "Afloat in the sink", "1.50 L of water"]
  expect dishes[2] == ["Bowl", "Afloat in the sink", "0.12 L of water"]
  expect tab.texts(css(".checklist .done b")) == ["Abandon ship (done)"]

  // The bowl is chosen from the moment that it's pressed.
  for _ in 0..10 {
    if chosen(tab)[0] == "Pot" { tab.press_in("Time", "right") }
  }

  tab.press("right")
  tab.click("Play")
  expect chosen(tab)[..2] == ["Bowl", "Afloat in the sink"]
  wait(5s)
  expect chosen(tab) == ["Bowl", "Afloat in the sink", "0.12 L of water"]
}

test "winding in the middle of a drag leaves the pointer with nothing" {
  set_time_limit(300s)
  tab = empty_sink()
  wait(1500ms)
  tab.click("After lunch")
  press_at(tab, 5.5, 19.0)
  point_to(tab, 8.0, 30.0)
  tab.press("j")
  point_to(tab, 8.0, 40.0)
  tab.press("q")
  tab.pointer_up()
  expect is_paused(tab) and how_far(tab) == "1 second back" and dish_count(tab) == 0
}

test "the slider can be dragged while the sink plays, and goes back to Now when play goes on" {
  set_time_limit(300s)
  tab = open_page()
  wait(4s)
  slider = tab.bounding_box("Time")
  tab.point_at("Time", slider.width - 6.0, slider.height / 2.0)
  tab.pointer_down()
  tab.point_at("Time", slider.width / 2.0, slider.height / 2.0)
  wait(1s)
  tab.pointer_up()
  expect is_paused(tab) and (tab.value("Time").to_float() else 0.0).is_near(-2.0, 0.15)
  expect liters(tab).tap.is_near(12.46, 0.03)
  tab.press("k")
  wait(1s)
  expect tab.value("Time") == "0" and how_far(tab) == "Now"
}

test "the time controls are under the picture on a phone, and are in the help" {
  set_time_limit(300s)
  tab = open_page()
  tab.resize(each(320, 360), 740)
  wait(2s)
  tab.type("Time", "-1.3")
  picture = tab.bounding_box(canvas())
  for control in ["Play", "Time", "Copy link"] {
    expect 0.0 < tab.bounding_box(control).y - (picture.y + picture.height) < 100.0
  }

  expect not tab.overflows_horizontally(css("html"))
  tab.press("?")
  for words in ["Pause", "Time slider", "Copy link", "Go back a second", "Go forward a second"] {
    expect tab.has_text(css("dialog"), words)
  }
}
