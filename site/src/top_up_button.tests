// Top up on the page, by its button and by W. topping_up.tests has what it does to the sink.
import test_tabs { BrowserTab, css, wait }
import ./page_helpers {
  Liters, chosen, click_top_up, drop_at, empty_sink, is_paused, is_water_at, liters, open_page,
  point_to, press_at, wait_long,
}

with test_tabs

fn empty_sink_with(dish: Str) -> BrowserTab {
  tab = empty_sink()
  tab.click(dish)
  wait_long(tab, 3s)
  tab
}

fn after_lunch() -> BrowserTab {
  tab = open_page()
  tab.type("Tap", "0")
  tab
}

// The figures for when all the water is in dishes.
fn in_dishes(amount: F64) -> Liters {
  Liters { sink: 0.0, dishes: amount, falling: 0.0, drain: 0.0, tap: amount }
}

fn has_bowl_with(tab: BrowserTab, amount: F64) -> Bool {
  chosen(tab) == ["Bowl", "Resting in the sink", "{amount.to_fixed(2)} L of water"]
    and liters(tab) == in_dishes(amount)
}

test "top-ups add up, a held W is one, and one ends a pause, is wound back and is kept" {
  set_time_limit(300s)
  tab = empty_sink_with("Bowl")
  expect not is_water_at(tab, 0.0, 2.4)
  click_top_up(tab, 3, 300ms)
  wait(1s)
  expect has_bowl_with(tab, 0.3) and is_water_at(tab, 0.0, 2.4)
  expect tab.value("Tap") == "0" and tab.value("Faucet") == "-14"
  tab.key_down("w")
  for _ in 0..10 {
    wait(200ms)
    tab.key_repeat("w")
  }

  tab.key_up("w")
  expect has_bowl_with(tab, 0.4)

  tab.click("Pause")
  tab.press("w")
  expect not is_paused(tab)
  wait_long(tab, 2s)
  expect has_bowl_with(tab, 0.5)
  for _ in 0..3 { tab.press("j") }
  expect has_bowl_with(tab, 0.4)
  tab.click("Play")
  wait_long(tab, 5s)
  expect has_bowl_with(tab, 0.4)
  tab.press("w")
  wait_long(tab, 2s)
  tab.reload()
  wait(1s)
  expect has_bowl_with(tab, 0.5)
}

test "top-ups that a cup has no room for overflow" {
  set_time_limit(300s)
  tab = empty_sink_with("Cup")
  click_top_up(tab, 5, 2s)
  wait_long(tab, 3s)
  shown = liters(tab)
  expect shown.tap == 0.5 and shown.dishes.is_near(0.36, 0.02) and shown.sink.is_near(0.14, 0.02)
}

test "a pot and the cup that's afloat in it are each topped up alone" {
  set_time_limit(300s)
  tab = after_lunch()
  wait(1s)
  before = liters(tab)
  click_top_up(tab, 5, 2s)
  expect chosen(tab) == ["Pot", "Afloat in the sink", "2.00 L of water"]
  tab.click("Next dish")
  expect chosen(tab) == ["Cup", "Afloat in the pot", "0.00 L of water"]
  click_top_up(tab, 1, 2s)
  expect chosen(tab) == ["Cup", "Afloat in the pot", "0.10 L of water"]
  for _ in 0..3 { tab.click("Next dish") }
  expect chosen(tab) == ["Pot", "Afloat in the sink", "2.00 L of water"]
  expect liters(tab).sink == before.sink and liters(tab).tap.is_near(before.tap + 0.6, 1e-9)
}

test "a bowl carries 0.52 L, and the next top-up sinks it and wins a feat" {
  set_time_limit(300s)
  tab = after_lunch()
  for _ in 0..2 { tab.click("Next dish") }
  for amount in ["0.22", "0.32", "0.42", "0.52"] {
    click_top_up(tab, 1, 6s)
    expect chosen(tab) == ["Bowl", "Afloat in the sink", "{amount} L of water"]
  }

  expect tab.count(css(".checklist .done")) == 0
  click_top_up(tab, 1, 6s)
  expect chosen(tab) == ["Bowl", "Sunk in the sink", "0.69 L of water"]
  expect tab.texts(css(".checklist .done b")) == ["Abandon ship (done)"]
}

test "a bowl that's been picked up stays in the hand as it's topped up" {
  set_time_limit(300s)
  tab = empty_sink_with("Bowl")
  tab.click("Pick up")
  wait(2s)
  for _ in 0..2 { tab.press("w") }
  wait(1s)
  expect chosen(tab) == ["Bowl", "In your hand", "0.20 L of water"]
  expect liters(tab) == in_dishes(0.2)
}

test "a bowl that's topped up in the middle of a drag goes on following the pointer" {
  set_time_limit(300s)
  tab = after_lunch()
  press_at(tab, 5.5, 19.0)
  point_to(tab, 5.5, 30.0)
  wait(1s)
  tab.press("w")
  point_to(tab, 8.0, 41.0)
  wait(2s)
  expect chosen(tab) == ["Bowl", "In your hand", "0.22 L of water"] and is_water_at(tab, 8.0, 38.8)
}

test "a running tap gives as much with top-ups as without" {
  set_time_limit(300s)
  presses = each(0, 5)
  tab = empty_sink_with("Bowl")
  tab.click("Pull the plug")
  tab.type("Tap", "100")
  click_top_up(tab, presses, 1s)
  wait_long(tab, 1s * (10 - presses))
  expect liters(tab).tap == 8.0 + F64(presses) / 10.0 and tab.value("Tap") == "100"
}

test "with no dish to top up, the page says so, and stays paused" {
  set_time_limit(300s)
  tab = empty_sink()
  tab.click("Pause")
  tab.press("w")
  wait(1s)
  expect tab.is_visible("There's no dish to top up.")
  expect is_paused(tab) and liters(tab) == in_dishes(0.0)
}

test "topping up an overturned glass is refused, and doesn't forget the later moments" {
  set_time_limit(300s)
  tab = open_page()
  tab.click("Last orders")
  wait_long(tab, 2s)
  tab.press("j")
  before = (chosen(tab), liters(tab))
  tab.click("Top up")
  wait(1s)
  expect tab.is_visible("That dish isn't facing up.") and (chosen(tab), liters(tab)) == before
  expect is_paused(tab) and tab.is_visible("1 second back")
}

test "a run of refused top-ups gets one notice for each reason, and a later one gets another" {
  set_time_limit(300s)
  tab = open_page()
  for scene in ["Last orders", "Empty sink"] {
    tab.click(scene)
    for _ in 0..3 { tab.press("w") }
  }

  expect tab.count(css(".toast")) == 2 and tab.is_visible("There's no dish to top up.")
  wait_long(tab, 6s)
  expect tab.count(css(".toast")) == 0
  tab.press("w")
  expect tab.is_visible("There's no dish to top up.")
}

test "topping up a cup that's under a pot is refused" {
  set_time_limit(300s)
  tab = empty_sink_with("Cup")
  tab.press("u")
  tab.click("Pot")
  tab.click("Pick up")
  wait(2s)
  for _ in 0..8 { tab.press("right") }
  wait(2s)
  tab.press("n")
  wait(2s)
  tab.press("w")
  wait(1s)
  expect tab.is_visible("Another dish is in the way.") and liters(tab) == in_dishes(0.0)
}

fn is_refused_as_covered(tab: BrowserTab) -> Bool {
  tab.press("w")
  wait(1s)
  tab.is_visible("Another dish is in the way.") and liters(tab).tap == 0.0
}

// The first pan's corner is in the bowl, and the second pan covers the rest of its mouth.
test "a bowl isn't topped up through the pan that's in it" {
  set_time_limit(300s)
  tab = empty_sink()
  tab.click("Bowl")
  wait(4s)
  drop_at(tab, "Pan", 4.0)
  tab.click("Upside down")
  drop_at(tab, "Pan", -2.0)
  tab.click("Next dish")
  expect chosen(tab)[0] == "Bowl" and is_refused_as_covered(tab)
}

// The cup ends on its side, hooked over the rims of both bowls.
test "a hung cup isn't topped up by its dry side" {
  set_time_limit(300s)
  tab = empty_sink()
  tab.click("Bowl")
  wait(4s)
  drop_at(tab, "Bowl", 0.0)
  tab.click("Upside down")
  drop_at(tab, "Cup", 8.0)
  expect chosen(tab)[..2] == ["Cup", "Resting in the bowl"] and is_refused_as_covered(tab)
}

test "the Top up button fits a laptop and a phone, and is in the help" {
  set_time_limit(300s)
  tab = open_page()
  ledger = tab.bounding_box(css(".ledger"))
  expect ledger.y + ledger.height <= 800.0
  tab.resize(360, 740)
  wait(200ms)
  (button, other) = (tab.bounding_box("Top up"), tab.bounding_box("Put away"))
  expect 0.0 <= button.x and button.x + button.width <= 360.0 and button.height == other.height
  tab.click("How to play")
  expect tab.texts(css(".help li b")).has("Top up") and tab.has_text(css(".shortcuts"), "Top up")
}

test "a link that's topped up becomes the kept sink, unless the press is refused" {
  set_time_limit(300s)
  tab = empty_sink_with("Bowl")
  tab.press("u")
  tab.click("Glass")
  wait(1s)
  tab.click("Copy link")
  text = tab.copied()?.cut('#').1 else panic("a link has been copied")
  friend = open_page("/#{text}", browser: "friend")
  friend.press("w")
  expect is_paused(friend) and friend.address().has('#')
  for key in ["n", "w"] { friend.press(key) }
  friend.reload()
  wait(1s)
  expect has_bowl_with(friend, 0.1) and not friend.address().has('#')
}
