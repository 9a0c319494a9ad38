import test_tabs { css }
import ../helpers { enter, open_triangle }

with test_tabs

test "the graph is flat until walking uses up the grinder's time" {
  tab = open_triangle()

  // It covers 30 s at 8 units a second. At 12 s of walking, output is 2/27 below the top.
  expect tab.texts(css(".payoff .ceiling")) == ["No layout beats 144.0 parts an hour"]
  expect tab.attribute(css(".payoff .wait .curve"), "x2") == "80"
  expect tab.attribute(css(".payoff .now"), "transform") == "translate(96.0 8.9)"
  slope = tab.attribute(css(".payoff polyline"), "points") else ""
  expect slope.starts_with("80.0,0.0 ") and slope.ends_with(" 240.0,53.3")
}

test "Before is marked only while it's on the curve" {
  tab = open_triangle()
  tab.press_in("Gauge on the floor", "up")
  expect tab.attribute(css(".payoff .was"), "transform") == "translate(96.0 8.9)"
  enter(tab, "Hand time at Gauge", "9")
  expect tab.count(css(".payoff .was")) == 0
}
