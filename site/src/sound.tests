import test_tabs { wait }
import ./page_helpers { chosen, open_page }

test "sound is off to begin with, and the sink carries on through splashes, burps and clinks"
    with test_tabs {
  tab = open_page()
  expect tab.attribute("Sound", "aria-pressed") == "false"
  tab.click("Sound")
  expect tab.attribute("Sound", "aria-pressed") == "true"
  for key in ["n", "n", "n", "f"] { tab.press(key) }
  wait(2s)
  tab.click("Put away")
  tab.click("Pick up")
  wait(1s)
  tab.click("Let go")
  wait(1s)
  tab.click("Sound")
  expect tab.attribute("Sound", "aria-pressed") == "false" and chosen(tab)[0] == "Bowl"
}
