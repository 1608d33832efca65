import test_tabs { css, wait }
import ./page_helpers {
  Liters, chosen, click_top_up, dish_count, empty_sink, is_water_at, liters, open_page,
}

with test_tabs

test "the first screen shows water in the sink and the pot, and air in the cup and the glass" {
  tab = open_page()
  wait(1s)
  expect is_water_at(tab, -20.0, 5.0) and not is_water_at(tab, -3.0, 22.0)
  expect is_water_at(tab, -14.0, 13.0) and not is_water_at(tab, -14.0, 17.5)
  expect not is_water_at(tab, -24.0, 16.0)
  expect is_water_at(tab, 24.0, 14.0) and not is_water_at(tab, 30.0, 14.0)
  expect liters(tab).dishes == 1.62
}

test "README.md's example gives its figures, at whatever pace it's clicked through" {
  set_time_limit(300s)
  pace = each(100ms, 2s)
  tab = open_page()
  tab.click("Last orders")
  wait(pace)
  tab.click("Bowl")
  wait(2s)
  expect chosen(tab) == ["Bowl", "Afloat in the sink", "0.00 L of water"]
  click_top_up(tab, 3, pace)
  wait(2s)
  expect chosen(tab) == ["Bowl", "Afloat in the sink", "0.30 L of water"]
  expect liters(tab) == Liters { sink: 15.0, dishes: 0.3, falling: 0.0, drain: 0.0, tap: 15.3 }
  click_top_up(tab, 3, pace)
  wait(5s)
  tab.screenshot("example")
  expect chosen(tab) == ["Bowl", "Sunk in the sink", "0.69 L of water"]
  expect liters(tab) == Liters { sink: 14.91, dishes: 0.69, falling: 0.0, drain: 0.0, tap: 15.6 }
  expect tab.texts(css(".checklist .done b")) == ["Abandon ship (done)"]
}

test "the ledger follows the water from the tap to the drain" {
  tab = empty_sink()
  expect tab.texts(css(".ledger dt"))
    == ["In the sink", "In dishes", "Falling", "Down the drain", "From the tap"]
  expect tab.texts(css(".ledger dd")).all(figure => figure == "0.00 L")

  // The tap gives 0.8 liters a second, and that takes 0.31 seconds to fall.
  tab.type("Tap", "100")
  wait(5s)
  expect liters(tab).falling.is_near(0.24, 0.02) and is_water_at(tab, -14.0, 30.0)
  tab.type("Tap", "0")
  wait(1s)
  filled = liters(tab)
  expect filled.tap.is_near(4.0, 0.08) and filled.sink == filled.tap and filled.falling == 0.0

  // Four liters stand 5.3 cm deep in a sink that's 76 cm by 10 cm.
  expect is_water_at(tab, 20.0, 4.5) and not is_water_at(tab, 20.0, 7.5)
  tab.click("Pull the plug")
  wait(7s)
  expect liters(tab).drain == filled.tap and liters(tab).sink == 0.0
  expect tab.is_visible("Plug the sink") and not is_water_at(tab, 20.0, 1.0)
}

test "swinging the faucet over the bowl fills it" {
  tab = open_page()
  tab.type("Faucet", "5")
  wait(2s)
  expect liters(tab).dishes.is_near(1.62 + 0.12 * 1.6, 0.04)
}

test "starting over puts everything back" {
  tab = open_page()
  tab.click("Pull the plug")
  tab.type("Tap", "100")
  wait(1s)
  tab.click("After lunch")
  expect liters(tab).drain == 0.0 and tab.value("Tap") == "15" and tab.is_visible("Pull the plug")
}

test "a crowded sink under a wide open tap still accounts for all of its water" {
  set_time_limit(120s)
  tab = open_page()
  tab.type("Tap", "100")
  for name in ["Mixing bowl", "Bowl", "Pan", "Cup", "Bowl", "Glass", "Mixing bowl", "Cup"] {
    tab.click(name)
    wait(1s)
    shown = liters(tab)
    expect (shown.sink + shown.dishes + shown.falling + shown.drain).is_near(shown.tap, 1e-9)
  }

  expect dish_count(tab) == 12
}

test "the page fits a phone" {
  tab = open_page()
  tab.resize(360, 740)
  wait(200ms)
  expect not tab.overflows_horizontally(css("html")) and is_water_at(tab, -20.0, 5.0)
}

test "clicking and typing at random breaks nothing" {
  set_time_limit(120s)
  open_page().run_random_steps(60)
}
