import test_tabs { BrowserTab, wait }
import ./page_helpers {
  blueness_at, chosen, dish_count, empty_sink, is_water_at, liters, open_page, point_to, press_at,
  still_page,
}

with test_tabs

test "each dish in the first scene is described in turn" {
  tab = still_page()
  expect chosen(tab) == ["Pot", "Afloat in the sink", "1.50 L of water"]
  tab.click("Next dish")
  expect chosen(tab) == ["Cup", "Afloat in the pot", "0.00 L of water"]
  tab.click("Next dish")
  expect chosen(tab) == ["Bowl", "Afloat in the sink", "0.12 L of water"]
  tab.click("Next dish")
  expect chosen(tab) == ["Glass", "Afloat in the sink", "0.00 L of water, 0.57 L of trapped air"]
  tab.click("Next dish")
  expect chosen(tab)[0] == "Pot"
}

test "the cup can be swamped by its button, with the pot's water and none of the sink's" {
  tab = still_page()
  before = liters(tab)
  tab.click("Next dish")
  for _ in 0..3 {
    tab.click("Press left rim")
    wait(500ms)
  }

  wait(3s)
  expect chosen(tab) == ["Cup", "Sunk in the pot", "0.36 L of water"]
  expect liters(tab) == before
}

test "the pot can be picked up, turned until it's empty, and let go" {
  tab = still_page()
  tab.click("Pick up")
  wait(2s)
  expect chosen(tab) == ["Pot", "In your hand", "1.50 L of water"]

  // Its water gathers in the corner that's lowest.
  for _ in 0..2 { tab.click("Turn left") }
  wait(1s)
  expect is_water_at(tab, -27.5, 30.5) and not is_water_at(tab, -15.5, 30.5)
  for _ in 0..3 { tab.click("Turn left") }
  wait(4s)
  expect chosen(tab) == ["Pot", "In your hand", "0.00 L of water"]
  tab.click("Let go")
  expect chosen(tab)[1] == "Falling"
}

fn holding_bowl() -> BrowserTab {
  tab = empty_sink()
  tab.click("Bowl")
  wait(4s)
  tab.click("Pick up")
  wait(2s)
  tab.click("Cup")
  wait(4s)
  tab
}

test "a dish that's in the hand stays chosen when another is dropped in" {
  set_time_limit(120s)
  tab = holding_bowl()
  expect dish_count(tab) == 2 and chosen(tab) == ["Bowl", "In your hand", "0.00 L of water"]
  tab.press("w")
  expect chosen(tab) == ["Bowl", "In your hand", "0.10 L of water"]
}

test "the Tap and Faucet sliders keep their arrow keys while a dish is in the hand" {
  set_time_limit(120s)
  tab = holding_bowl()
  expect tab.value("Tap") == "0" and tab.value("Faucet") == "-14"
  tab.press_in("Tap", "right")
  tab.press_in("Faucet", "left")
  expect tab.value("Tap") == "5" and tab.value("Faucet") == "-15"
  expect chosen(tab)[..2] == ["Bowl", "In your hand"]
}

test "dishes that are put away leave their water in the sink" {
  tab = still_page()
  for _ in 0..4 { tab.click("Put away") }
  wait(1s)
  expect dish_count(tab) == 0 and chosen(tab)[0] == "No dishes"
  expect liters(tab).sink == liters(tab).tap
}

test "a dish that's resting isn't said to fall or float when another is put away" {
  tab = open_page()
  tab.click("Low tide")
  tab.type("Tap", "0")
  wait(2s)
  tab.click("Next dish")
  tab.click("Put away")
  expect chosen(tab)[..2] == ["Bowl", "Resting in the sink"]
}

test "a dish that's put away in the middle of a drag leaves no other in the hand" {
  tab = still_page()
  press_at(tab, 5.5, 19.0)
  point_to(tab, 5.5, 30.0)
  expect chosen(tab)[..2] == ["Bowl", "In your hand"]
  tab.press_in("Put away", "enter")
  point_to(tab, 5.5, 40.0)
  wait(1s)
  expect dish_count(tab) == 3 and chosen(tab)[..2] == ["Glass", "Afloat in the sink"]
}

test "a glass that's stood in a mixing bowl raises its water, and none shows through the glass" {
  tab = empty_sink()
  tab.click("Mixing bowl")
  tab.type("Faucet", "0")
  wait(1s)
  tab.type("Tap", "25")
  wait(1500ms)
  tab.type("Tap", "0")
  wait(1s)
  expect liters(tab).dishes.is_near(0.3, 0.02)
  expect is_water_at(tab, 0.0, 2.4) and not is_water_at(tab, 5.5, 4.1)

  tab.click("Glass")
  tab.click("Pick up")
  wait(1s)
  press_at(tab, -16.0, 35.0)
  for height in [35.0, 7.6] {
    point_to(tab, 0.0, height)
    wait(1s)
  }

  tab.pointer_up()
  wait(3s)
  expect blueness_at(tab, 0.0, 2.4) < 0 and is_water_at(tab, 5.5, 4.1)
  expect chosen(tab) == ["Glass", "Resting in the mixing bowl", "0.00 L of water"]
}

test "a glass that sinks with air still in it is going down, and then sunk" {
  set_time_limit(120s)
  tab = open_page()
  tab.click("Last orders")
  wait(3s)
  for _ in 0..2 {
    tab.click("Turn left")
    wait(1s)
  }

  tab.click("Let go")
  wait(5s)
  expect chosen(tab)[1] == "Going down in the sink"
  wait(25s)
  expect chosen(tab) == ["Glass", "Sunk in the sink", "0.20 L of water, 0.37 L of trapped air"]
}
