import test_tabs { role, wait }
import ./page_helpers { chosen, dish_count, liters, open_page, point_to, press_at }

with test_tabs

test "a glass can be dunked, burped and sunk from the keyboard alone" {
  tab = open_page()
  tab.click("Last orders")
  tab.press("g")
  for _ in 0..12 { tab.press("down") }
  wait(3s)
  expect chosen(tab) == ["Glass", "In your hand", "0.00 L of water, 0.57 L of trapped air"]
  tab.press("f")
  wait(2s)
  tab.press("g")
  wait(2s)
  expect chosen(tab) == ["Glass", "Sunk in the sink", "0.57 L of water"]
}

test "the number keys drop the dishes in the rack's order" {
  tab = open_page()
  for i, name in ["Cup", "Glass", "Bowl", "Mixing bowl", "Pan", "Pot"] {
    tab.click("Empty sink")
    tab.press("{i + 1}")
    expect chosen(tab)[0] == name
  }
}

test "the keys work the plumbing" {
  tab = open_page()
  for key in ["t", "a", "a", "d", "p"] { tab.press(key) }
  expect tab.value("Tap") == "0" and tab.value("Faucet") == "18" and tab.is_visible("Plug the sink")
}

test "holding Backspace puts away only one dish" {
  tab = open_page()
  tab.key_down("backspace")
  tab.key_repeat("backspace")
  tab.key_up("backspace")
  expect dish_count(tab) == 3
}

test "Q turns a dish that's being dragged" {
  tab = open_page()
  press_at(tab, 5.5, 19.0)
  point_to(tab, 5.5, 41.0)
  wait(2s)
  for _ in 0..5 { tab.press("q") }
  wait(2s)
  expect chosen(tab) == ["Bowl", "In your hand", "0.00 L of water"]
}

test "keys do nothing to the sink while the help is open" {
  tab = open_page()
  tab.press("?")
  expect tab.is_visible(role(:dialog, "How to play"))
  tab.press("1")
  tab.click("Back to the sink")
  expect dish_count(tab) == 4 and not tab.is_visible(role(:dialog, "How to play"))
}
