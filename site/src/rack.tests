import test_tabs { BrowserTab, wait }
import ./page_helpers {
  canvas, dish_count, drag_from_rack, empty_sink, is_water_at, liters, move_finger, open_page,
  open_touch_screen, point_to,
}

with test_tabs

// The faucet starts at -14, and the first dish goes in the middle.
fn pour_on_the_middle(tab: BrowserTab) {
  tab.type("Faucet", "0")
  wait(1s)
  tab.type("Tap", "20")
  wait(1s)
  tab.type("Tap", "0")
  wait(2s)
}

test "a click drops a dish in the right way up" {
  tab = empty_sink()
  tab.click("Bowl")
  pour_on_the_middle(tab)
  expect dish_count(tab) == 1 and liters(tab).dishes == liters(tab).tap and liters(tab).tap > 0.1
}

test "a dish that's upside down sheds the water" {
  tab = empty_sink()
  tab.click("Upside down")
  tab.click("Bowl")
  pour_on_the_middle(tab)
  expect dish_count(tab) == 1 and liters(tab).sink == liters(tab).tap and liters(tab).tap > 0.1
}

test "a drag from the rack brings in one dish, and leaves it where it's let go" {
  tab = empty_sink()
  drag_from_rack(tab, "Pot", 10.0, [45.0])
  point_to(tab, -14.0, 10.0)
  wait(1s)
  tab.pointer_up()
  tab.type("Tap", "50")
  wait(2s)
  expect dish_count(tab) == 1 and liters(tab).sink == 0.0 and is_water_at(tab, -14.0, 2.0)

  tab.click("Cup")
  expect dish_count(tab) == 2
}

test "a dish that's dragged from the rack follows its finger, wherever a second one touches" {
  set_time_limit(120s)
  tab = open_touch_screen()
  tab.click("Empty sink")
  tab.finger_down("Bowl", 10.0, 10.0)
  move_finger(tab, 10.0, 40.0)
  wait(1s)
  tab.finger_down(each("Cup", "Bowl", "Pot", canvas()), 10.0, 10.0, finger: 2)
  tab.finger_up(finger: 2)
  move_finger(tab, -14.0, 20.0)
  wait(1s)
  tab.finger_up()
  tab.type("Tap", "30")
  wait(1s)
  expect dish_count(tab) == 1 and liters(tab).dishes > 0.1 and liters(tab).sink == 0.0
}

test "a thirteenth dish is refused, with a reason" {
  tab = empty_sink()
  for _ in 0..12 { tab.click("Cup") }
  expect not tab.is_visible("The sink holds 12 dishes. Put one away first.")
  tab.click("Cup")
  expect dish_count(tab) == 12 and tab.is_visible("The sink holds 12 dishes. Put one away first.")
}

test "a dish that would be piled out of the picture is refused, with a reason" {
  tab = open_page()
  for _ in 0..8 { tab.click("Pot") }
  expect dish_count(tab) < 12
    and tab.is_visible("The pile is too high. Move a dish, or put one away.")
}
