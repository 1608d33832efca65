import test_tabs { css, wait }
import ./page_helpers { open_page }

with test_tabs

test "a feat is announced once, ticked off, and remembered" {
  tab = open_page()
  expect tab.is_visible("0 of 8") and tab.count(css(".checklist .done")) == 0
  tab.type("Faucet", "5")
  tab.type("Tap", "60")
  wait(5s)
  expect tab.is_visible("Abandon ship! That's 1 of 8.")
  expect tab.texts(css(".checklist .done b")) == ["Abandon ship (done)"]

  tab.reload()
  expect tab.is_visible("1 of 8")
  tab.type("Faucet", "5")
  tab.type("Tap", "60")
  wait(5s)
  expect not tab.is_visible("Abandon ship! That's 1 of 8.")
}

test "saved names that aren't feats, or that come twice, aren't counted" {
  tab = open_page()
  tab.store(:local, "progress", `{"feats": ["burp", "juggle", "burp", "dolls"]}`)
  tab.reload()
  expect tab.is_visible("2 of 8")
  expect tab.texts(css(".checklist .done b")) == ["Pardon me (done)", "Russian dolls (done)"]
}
