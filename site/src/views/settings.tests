import test_tabs { css }
import ../helpers { enter, figures, open_study, triangle_study }

with test_tabs

test "the cell's settings change the figures" {
  tab = open_study(triangle_study(), screen: "After")
  enter(tab, "Walking speed, m/s", "0.5")
  enter(tab, "Step length, m", "0.6")
  expect figures(tab) == ["39.0 s", "92.3", "20"]
  enter(tab, "Takt time, s", "30")
  expect tab.texts(css("p.takt")) == ["Misses the takt time of 30.0 s by 9.0 s"]
  enter(tab, "Takt time, s", "")
  expect tab.count(css("p.takt")) == 0
  enter(tab, "Floor width, m", "6")
  expect tab.is_visible("Washer would be off the floor.")
}
