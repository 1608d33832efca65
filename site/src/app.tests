import test_tabs { BrowserTab, TestColor, css, open_tab, wait }

with test_tabs

const canvas = "#sink"

// Where a point in the kitchen is on the canvas, in pixels. The picture is 100 cm across.
fn pixels(tab: BrowserTab, x: F64, y: F64) -> (F64, F64) {
  scale = tab.bounding_box(css(canvas)).width / 100.0
  ((x + 50.0) * scale, (56.0 - y) * scale)
}

fn is_water_at(tab: BrowserTab, x: F64, y: F64) -> Bool {
  (across, down) = pixels(tab, x, y)
  color = tab.color_at(css(canvas), across, down)
  color.a > 100 and color.b > color.r + 60
}

test "the first screen shows water in the sink and the pot, and air in the cup and the glass" {
  tab = open_tab("/")
  wait(1s)
  expect is_water_at(tab, -20.0, 5.0) and not is_water_at(tab, -3.0, 22.0)
  expect is_water_at(tab, -14.0, 13.0) and not is_water_at(tab, -14.0, 17.5)
  expect not is_water_at(tab, -24.0, 16.0)
  expect is_water_at(tab, 24.0, 14.0) and not is_water_at(tab, 30.0, 14.0)
}
