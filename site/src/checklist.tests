import test_tabs { BrowserTab, css, wait }
import ./page_helpers { chosen, drag_from_rack, empty_sink, open_page, wait_long }

with test_tabs

test "a feat is announced once, ticked off, and remembered" {
  tab = open_page()
  expect tab.is_visible("0 of 8") and tab.count(css(".checklist .done")) == 0
  tab.type("Faucet", "5")
  tab.type("Tap", "60")
  wait(5s)
  expect tab.is_visible("Abandon ship! That's 1 of 8.")
  expect tab.texts(css(".checklist .done b")) == ["Abandon ship (done)"]

  tab.reload()
  expect tab.is_visible("1 of 8")
  tab.type("Faucet", "5")
  tab.type("Tap", "60")
  wait(5s)
  expect not tab.is_visible("Abandon ship! That's 1 of 8.")
}

test "saved names that aren't feats, or that come twice, aren't counted" {
  tab = open_page()
  tab.store(:local, "progress", `{"feats": ["burp", "juggle", "burp", "dolls"]}`)
  tab.reload()
  expect tab.is_visible("2 of 8")
  expect tab.texts(css(".checklist .done b")) == ["Pardon me (done)", "Russian dolls (done)"]
}

test "the list says that there's nothing left to do only once the last feat is won" {
  all_done = "There's nothing left to do but the dishes."
  tab = open_page()
  seven = `["burp", "diving_bell", "pond", "armada", "tower", "stowaway", "dolls"]`
  tab.store(:local, "progress", "\{\"feats\": {seven}}")
  expect tab.is_visible("7 of 8") and not tab.is_visible(all_done)
  tab.type("Faucet", "5")
  tab.type("Tap", "60")
  wait(5s)
  expect tab.is_visible("Abandon ship! That's 8 of 8.") and tab.is_visible(all_done)
}

fn has_stowaway(tab: BrowserTab) -> Bool {
  tab.texts(css(".checklist .done b")).has("Stowaway (done)")
}

test "Stowaway isn't won by a pan on the first scene, or by one glass that lands on another" {
  set_time_limit(300s)
  tab = open_page()
  tab.type("Tap", "0")
  tab.click("Upside down")
  if each(true, false) {
    tab.click("Pan")
  } else {
    tab.click("Last orders")
    tab.click("Glass")
    wait(3s)
    tab.click("Glass")
  }

  wait_long(tab, 10s)
  expect not has_stowaway(tab)
}

test "Stowaway is won by a pot that's held down over a floating cup, and stays won" {
  set_time_limit(300s)
  tab = empty_sink()
  tab.type("Tap", "100")
  wait_long(tab, 15s)
  tab.type("Tap", "0")
  tab.click("Cup")
  wait(3s)
  tab.click("Upside down")
  drag_from_rack(tab, "Pot", 0.0, List.filled_by(21, step => 41.0 - F64(step)), pause: 100ms)
  wait(4s)
  expect has_stowaway(tab)
  tab.press("k")
  tab.press("n")
  expect chosen(tab)[..2] == ["Cup", "Afloat in the pot"]
  tab.reload()
  expect has_stowaway(tab)
}
