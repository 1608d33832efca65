import test_tabs { BrowserTab, css, open_blank_tab, role, wait }
import ./page_helpers {
  canvas, chosen, dish_count, has_three_glasses, is_paused, is_water_at, leave_three_glasses,
  liters, not_opened, open_page, panels, pixels, point_to, press_at,
}

with test_tabs

test "a reload gives the sink as it was left, paused, with nothing to wind back to" {
  set_time_limit(300s)
  tab = open_page()
  expect not is_paused(tab) and dish_count(tab) == 4 and not tab.is_visible(not_opened)
  leave_three_glasses(tab)
  tab.reload()
  wait(1s)
  expect is_paused(tab) and has_three_glasses(tab) and tab.attribute("Time", "min") == "0"
  expect [-13.0, 13.0, 27.0].all(x => not is_water_at(tab, x, 18.0))
    and is_water_at(tab, -27.0, 18.0)
  tab.press("j")
  expect tab.is_visible("Now")
  tab.click("Play")
  wait(10s)
  expect has_three_glasses(tab) and tab.is_visible("0 of 8")
}

test "the stream, the plumbing and the chosen dish are kept, and nothing is in the hand" {
  set_time_limit(300s)
  tab = open_page()
  tab.type("Tap", "100")
  tab.type("Faucet", "-5")
  tab.click("Pull the plug")
  press_at(tab, 5.5, 19.0)
  point_to(tab, 8.0, 41.0)
  wait(2200ms)
  (before, contents) = (liters(tab), chosen(tab)[2])
  tab.reload()
  wait(1s)
  expect liters(tab) == before and is_water_at(tab, -5.0, 30.0) and is_water_at(tab, 8.0, 38.8)
  expect tab.value("Tap") == "100"
    and tab.value("Faucet") == "-5"
    and tab.is_visible("Plug the sink")
  expect chosen(tab) == ["Bowl", "Falling", contents]
}

test "the moment that's wound back to is the one that's kept" {
  set_time_limit(300s)
  tab = open_page()
  wait(2s)
  tab.click("Empty sink")
  wait(1s)
  for _ in 0..2 { tab.press("j") }
  before = liters(tab)
  tab.reload()
  expect dish_count(tab) == 4 and liters(tab) == before
}

test "a tab that's never left has still kept its sink within the last second" {
  set_time_limit(300s)
  tab = open_page()
  tab.type("Tap", "100")
  wait(3400ms)
  poured = liters(tab).tap
  other = open_page()
  expect is_paused(other) and liters(other).tap > poured - 0.8
}

test "of two tabs, the one last played in is kept, and neither disturbs the other" {
  set_time_limit(300s)
  first = open_page()
  wait(1s)
  second = open_page()
  second.click("Last orders")
  wait(2s)

  // The first runs on by itself, and is still running when the second has gone.
  expect not is_paused(first) and chosen(first)[0] == "Pot" and liters(first).tap > 12.5
  second.close()
  wait(2s)
  third = open_page()
  expect liters(third).tap == 15.0

  // The third is only looked at, and is the last to be closed.
  first.click("Empty sink")
  wait(1s)
  for key in ["n", "j", "l"] { third.press(key) }
  expect is_paused(third) and liters(third).tap == 15.0
  first.close()
  wait(1s)
  third.reload()
  expect dish_count(third) == 0
}

fn play_in_another_tab() {
  second = open_page()
  second.click("Last orders")
  second.close()
}

// This tab has the pot in its hand, but another has been played in since.
fn overtaken() -> BrowserTab {
  tab = open_page()
  tab.type("Tap", "0")
  tab.click("Pick up")
  wait(2s)
  play_in_another_tab()
  tab
}

fn dishes_after_reload(tab: BrowserTab) -> List<Text> {
  tab.reload()
  panels(tab).map(panel => panel[0]).sorted()
}

const first_scene: List<Text> = ["Bowl", "Cup", "Glass", "Pot"]
const last_orders: List<Text> = ["Glass", "Glass", "Glass", "Glass"]

test "pouring out a dish that was already in the hand makes its tab the one that's kept" {
  set_time_limit(300s)
  tab = overtaken()
  for _ in 0..8 { tab.click("Turn right") }
  tab.click("Let go")
  wait(10s)
  before = liters(tab)
  expect dishes_after_reload(tab) == first_scene and liters(tab) == before
}

type Work = key(Text) | button(Text) | wheel | click_beside

test "carrying, turning or letting go of a held dish, in any way, makes its tab the kept one" {
  set_time_limit(300s)
  tab = overtaken()
  keys = ["up", "down", "left", "right", "q", "e", "f", "g", "n"].map(it => Work.key(it))
  buttons = ["Turn left", "Let go", "Next dish"].map(it => Work.button(it))
  match each(keys + buttons + [Work.wheel, Work.click_beside]) {
    :key(name) => tab.press(name)
    :button(label) => tab.click(label)
    :wheel => tab.scroll_by(canvas(), 0.0, 100.0)
    :click_beside => {
      press_at(tab, 45.0, 50.0)
      tab.pointer_up()
    }
  }

  expect dishes_after_reload(tab) == first_scene
}

// A finger has the bowl, but another tab has been played in since.
fn overtaken_in_a_drag() -> BrowserTab {
  tab = open_page()
  (across, down) = pixels(tab, 5.5, 19.0)
  tab.finger_down(canvas(), across, down)
  play_in_another_tab()
  expect chosen(tab)[..2] == ["Bowl", "In your hand"]
  tab
}

test "going on with a drag, or lifting the finger, makes its tab the one that's kept" {
  set_time_limit(300s)
  tab = overtaken_in_a_drag()
  if each(false, true) { tab.finger_up() } else { tab.finger_move(canvas(), 400.0, 200.0) }
  expect dishes_after_reload(tab) == first_scene
}

test "a tab doesn't take over when its touch is interrupted, or a rim's press runs out" {
  set_time_limit(300s)
  var tab = overtaken_in_a_drag()
  tab.cancel_touch()
  expect chosen(tab)[1] != "In your hand" and dishes_after_reload(tab) == last_orders

  tab.click("After lunch")
  tab.press("z")
  play_in_another_tab()
  expect chosen(tab)[1] == "In your hand"
  wait(1s)
  expect chosen(tab)[1] != "In your hand" and dishes_after_reload(tab) == last_orders
}

test "a link that's pasted over a dish in the hand isn't kept until it's played in" {
  set_time_limit(300s)
  tab = overtaken()
  tab.visit("/#{pack(Snapshot(Scene.empty.sink()), :exact)}")
  wait(1s)
  expect dish_count(tab) == 0 and tab.address() != "/"
  tab.visit("/")
  expect dishes_after_reload(tab) == last_orders
}

test "a tab that's only left running doesn't take over, even with a dish in the hand" {
  set_time_limit(300s)
  tab = overtaken()
  point_to(tab, 0.0, 30.0)
  wait(5s)
  expect chosen(tab)[1] == "In your hand"
  expect dishes_after_reload(tab) == last_orders and liters(tab).tap == 15.0
}

test "a browser that can't store anything plays as usual" {
  set_time_limit(300s)
  tab = open_blank_tab()
  tab.set_storage_full(true)
  tab.visit("/")
  tab.set_frame_rate(12)
  tab.click("Cup")
  wait(3s)
  tab.press("j")
  tab.press("k")
  wait(1s)
  expect not is_paused(tab) and dish_count(tab) == 5 and liters(tab).tap.is_near(12.58, 0.05)
  expect tab.count(css(".toast")) == 0 and not tab.is_visible(role(:alert))
  tab.reload()
  expect not is_paused(tab) and dish_count(tab) == 4
}

test "a kept sink that can't be read is refused once, and the page opens as for a first visit" {
  set_time_limit(300s)
  first = open_page()
  first.click("Last orders")
  first.click("Pause")
  wait(1s)
  kept = first.stored(:local, "sink") else panic("it has been kept")
  first.store(:local, "sink", each(kept[..kept.size / 2], "", "\{}"))
  first.reload()
  expect first.is_visible(not_opened) and not is_paused(first) and chosen(first)[0] == "Pot"
  first.reload()
  expect not first.is_visible(not_opened) and is_paused(first)
}
