import test_tabs { css }
import ../helpers { enter, open_study, study_of, triangle_study }
import ../rules/fixtures { dressing, nearer_gauge, sampled_cell, small_cell, with_job }

with test_tabs

test "the graph is flat until walking uses up the grinder's time" {
  tab = open_study(triangle_study(), screen: "After")

  // It covers 30 s at 8 units a second. At 12 s of walking, output is 2/27 below the top.
  expect tab.texts(css(".payoff .ceiling")) == ["No layout beats 144.0 parts an hour"]
  expect tab.attribute(css(".payoff .wait .curve"), "x2") == "80"
  expect tab.attribute(css(".payoff .now"), "transform") == "translate(96.0 8.9)"
  slope = tab.attribute(css(".payoff polyline"), "points") else ""
  expect slope.starts_with("80.0,0.0 ") and slope.ends_with(" 240.0,53.3")
}

test "Before is marked only while it's on the curve" {
  tab = open_study(triangle_study(), screen: "After")
  tab.press_in("Gauge on the floor", "up")
  expect tab.attribute(css(".payoff .was"), "transform") == "translate(96.0 8.9)"
  enter(tab, "Hand time at Gauge", "9")
  expect tab.count(css(".payoff .was")) == 0
}

test "the graph shows the average, which holds the side trip, and its ceiling has no walking" {
  tab = open_study(study_of(sampled_cell()))
  expect tab.texts(css(".payoff .ceiling")) == ["No layout beats 76.3 parts an hour"]

  // It covers 50 s, and its top is an average of 47.2 s. With 0, 6, 34 and 50 s of walking, the
  // averages are 48.4, 49.6, 55.2 and 71.2 s.
  expect tab.attribute(css(".payoff .now"), "transform") == "translate(28.8 5.8)"
  waiting = tab.attribute(css(".payoff .wait polyline"), "points") else ""
  expect waiting.starts_with("0.0,3.0 ") and waiting.ends_with(" 163.2,17.4")
  busy = tab.attribute(css(".payoff .work polyline"), "points") else ""
  expect busy.starts_with("163.2,17.4 ") and busy.ends_with(" 240.0,40.4")
}

test "with jobs, Before is marked only while its average is on the curve" {
  before = with_job(small_cell(), 1, dressing(300, 10))
  tab = open_study(study_of(before))
  tab.click("After")
  tab.press_in("Gauge on the floor", "up")
  expect tab.count(css(".payoff .was")) == 1
  tab.click("Select A")
  enter(tab, "Once in, cycles", "2")
  expect tab.count(css(".payoff .was")) == 0

  other = open_study(study_of(sampled_cell(), after: nearer_gauge()))
  other.press_in("A on the floor", "right")
  expect other.count(css(".payoff .was")) == 0
}
