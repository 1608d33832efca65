import test_tabs { BrowserTab, css, role, wait }
import ./helpers { run }
import ./packing { pack, unpack }
import ./page_helpers {
  chosen, dish_count, drag_from_rack, empty_sink, has_three_glasses, is_paused, leave_three_glasses,
  liters, not_opened, open_page, panels, swamp_bowl, wait_long,
}
import ./pile_helpers { crowd }
import ./scenes { Scene }
import ./snapshot { Snapshot }
import ./vector { vec }
import ./water { Drop, Flight }

with test_tabs

const no_feats = "This sink came by link, so it wins no feats. Start over to win more."

// A tab visits a path, so this leaves out the site.
fn path_of(link: Str) -> Text {
  expect link.starts_with("http") and link.size <= 4000
  "/#{link.cut('#').1 else panic("a link has a sink")}"
}

fn copy_path(tab: BrowserTab) -> Text {
  tab.click("Copy link")
  expect tab.is_visible("Link copied")
  path_of(tab.copied() else panic("it has been copied"))
}

fn sink_the_bowl(tab: BrowserTab) {
  tab.click("After lunch")
  tab.type("Tap", "0")
  wait(2s)
  swamp_bowl(tab)
}

// The first scene, once its tap has sunk the bowl.
fn sunken_bowl() -> Snapshot {
  var sink = Scene.after_lunch.sink()
  sink.plumbing.swing_to(5.0)
  run(edit sink, 10.0)
  sink.plumbing.tap = 0
  run(edit sink, 5.0)
  Snapshot(sink)
}

fn path_to(saved: Snapshot) -> Text { "/#{pack(saved, :exact)}" }

test "a link opens the same sink in another browser, which keeps it once it's played in" {
  set_time_limit(300s)
  sender = open_page()
  sink_the_bowl(sender)
  wait(5s)
  path = copy_path(sender)
  expect not is_paused(sender)
  (figures, dishes) = (liters(sender), panels(sender))
  expect dishes[0] == ["Bowl", "Sunk in the sink", "0.69 L of water"]
  sender.close()

  earlier = open_page(browser: "other")
  leave_three_glasses(earlier)
  earlier.close()
  tab = open_page(path, browser: "other")
  wait(2s)
  expect is_paused(tab) and liters(tab) == figures and panels(tab) == dishes
  tab.press("j")
  tab.reload()
  expect is_paused(tab) and panels(tab) == dishes and tab.is_visible(no_feats)
  tab.visit("/")
  expect has_three_glasses(tab) and not tab.is_visible(no_feats)

  tab.visit(path)
  tab.click("Play")
  wait_long(tab, 1m)
  tab.click("Cup")
  wait(5s)
  tab.reload()
  expect tab.address() == "/" and dish_count(tab) == 5 and tab.is_visible(no_feats)
  tab.click("Play")
  wait(10s)
  expect tab.is_visible("0 of 8")
  sink_the_bowl(tab)
  expect tab.is_visible("1 of 8") and not tab.is_visible(no_feats)
}

test "a bowl that's been held just under water, with the tap in its glass, is linked and kept" {
  set_time_limit(300s)
  sender = empty_sink()
  sender.click("Mixing bowl")
  wait(3s)
  drag_from_rack(sender, "Glass", 0.0, [30.0, 8.0])
  wait(1s)
  sender.pointer_up()
  wait(3s)
  sender.type("Faucet", "0")
  sender.type("Tap", "100")
  wait_long(sender, 30s)
  sender.click("Next dish")
  sender.click("Pick up")
  wait(2s)
  for _ in 0..10 { sender.press("down") }
  wait_long(sender, 25s)
  sender.click("Pause")
  (figures, dishes) = (liters(sender), panels(sender))
  expect figures.tap.is_near(45.6, 0.1) and dishes.map(it => it[0]) == ["Mixing bowl", "Glass"]

  tab = open_page(copy_path(sender), browser: "other")
  expect not tab.is_visible(not_opened) and is_paused(tab)
  expect liters(tab) == figures and panels(tab) == dishes
  sender.reload()
  expect is_paused(sender) and liters(sender) == figures and panels(sender) == dishes
}

test "winding back into a linked sink wins nothing" {
  set_time_limit(300s)
  tab = open_page(path_to(sunken_bowl()))
  tab.click("Empty sink")
  wait(1s)
  expect not tab.is_visible(no_feats)
  for _ in 0..2 { tab.press("j") }
  tab.click("Play")
  wait(3s)
  expect dish_count(tab) == 4 and tab.is_visible(no_feats) and tab.is_visible("0 of 8")
}

test "a link is to the moment shown, and copying it changes nothing" {
  set_time_limit(300s)
  sender = open_page()
  sender.type("Tap", "100")
  wait(3s)
  sender.press("j")
  tab = open_page(copy_path(sender), browser: "other")
  expect is_paused(sender) and sender.is_visible("1 second back")
  expect liters(tab) == liters(sender) and liters(tab).falling > 0.1 and tab.value("Tap") == "100"
}

test "a link that's pasted over a sink in play opens, and Back returns to that sink" {
  set_time_limit(300s)
  tab = open_page()
  leave_three_glasses(tab)
  tab.visit(path_to(sunken_bowl()))
  wait(2s)
  expect is_paused(tab) and dish_count(tab) == 4
  tab.back()
  expect is_paused(tab) and has_three_glasses(tab)
}

// A link that's cut short, or one whose water doesn't add up.
fn bad_path() -> Text {
  var saved = sunken_bowl()
  whole = path_to(saved)
  saved.in_dishes[2] += 1_000_000
  each(whole[..whole.size / 2], path_to(saved))
}

test "a link that's cut short or doesn't add up is refused, and the kept sink opens" {
  set_time_limit(300s)
  var tab = open_page()
  leave_three_glasses(tab)
  if each(false, true) {
    tab.close()
    tab = open_page(bad_path())
  } else {
    tab.visit(bad_path())
  }

  expect tab.is_visible(not_opened) and is_paused(tab) and has_three_glasses(tab)
  expect tab.address() == "/" and not tab.is_visible(no_feats)
}

test "the first scene plays if a link is refused, and the kept sink is missing or refused too" {
  set_time_limit(300s)
  tab = test_tabs.open_blank_tab()
  tab.store(:local, "sink", each(none, some("junk")))
  tab.visit(bad_path())
  expect tab.is_visible(not_opened) and tab.count(css(".toast")) == 1
  expect not is_paused(tab) and chosen(tab) == ["Pot", "Afloat in the sink", "1.50 L of water"]
}

// The second version of the page wrote this.
const topped_up_bowl =
  "DSiRNgIAAQK9i3nWSU5wd0AEN7EuGAo5vPk-s1GHJV49sbq6T4k7NgA98f4c6eEU5b1flGXZbPxdPXFeeFjswye9EX"
    + "______5L0b8mfJD56AvJeLXgR2HAABAAACAAUAAAFAYNbq9ZDM7cA7VURUXcNNAAYAAAFAYNbq9ZNXmkA7VURUXcR1"
    + "AAHgpxLgpxIAAAAAwCwAAAAAAADALAAAAAAAAEAgAAAAAABpAQA"

test "a link that the second version wrote still opens" {
  tab = open_page("/#{topped_up_bowl}")
  expect is_paused(tab) and not tab.is_visible(not_opened) and liters(tab).tap == 0.3
  expect panels(tab) == [["Bowl", "Resting in the sink", "0.30 L of water"]]
}

test "a link that's marked as a third version is refused, though its checksum is true" {
  tab = open_page("/#qPP7fgMA{topped_up_bowl[8..]}")
  expect tab.is_visible(not_opened) and not is_paused(tab) and dish_count(tab) == 4
  expect chosen(tab) == ["Pot", "Afloat in the sink", "1.50 L of water"]
}

test "the heaviest link that passes inspection opens, and plays" {
  set_time_limit(300s)
  var saved = Snapshot(crowd(16))
  for i in 0..3000 {
    position = vec(F64(i % 75 - 37), 50.0 + F64(i / 75))
    saved.falling.push(Drop {
      amount: 5000,
      flight: Flight { position, velocity: vec(0.0, -100.0) },
    })

    saved.from_tap += 5000
  }

  tab = open_page(path_to(saved))
  expect dish_count(tab) == 12 and liters(tab).falling.is_near(15.0, 0.011)
  tab.click("Play")
  wait(3s)
  expect liters(tab).falling < 0.5
}

type NoClipboard {}

NoClipboard is Copier {
  fn put(self, _text: Str) -> Copier.put { :refused }
}

test "if the browser won't copy, the address is shown" with Copier = NoClipboard {} {
  set_time_limit(300s)
  tab = open_page()
  tab.click("Last orders")
  tab.click("Copy link")
  expect tab.is_visible(role(:dialog, "Link to this sink")) and not tab.is_visible("Link copied")
  path = path_of(tab.value(css(".uncopied textarea")))
  expect unpack(path[2..])?.in_sink == 15_000_000
  tab.click("Back to the sink")
  expect not tab.is_visible(role(:dialog, "Link to this sink"))
}
