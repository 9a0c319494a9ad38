import test_tabs { css }
import ../helpers {
  add_named, enter, figures, open_example, open_study, place_of, start_empty_floor, triangle_study,
}

with test_tabs

test "a click selects without moving, and the keys then move the machine" {
  tab = open_study(triangle_study(), screen: "After")
  tab.click("Gauge on the floor")
  expect tab.is_disabled("Undo")
  for key in ["left", "left", "up"] { tab.press(key) }
  expect place_of(tab, "Gauge") == "translate(530 520)"
}

test "the keys move the machine that has the focus, and not the one that was selected" {
  tab = open_study(triangle_study(), screen: "After")
  tab.press_in("Washer on the floor", "enter")
  tab.press("tab")
  tab.press("left")
  expect place_of(tab, "Gauge") == "translate(540 530)" and tab.value("Name") == "Gauge"
  expect place_of(tab, "Washer") == "translate(550 70)"
}

test "the arrow keys stop at the wall with no message, and a press that does nothing is no step" {
  tab = open_example(screen: "Before")
  tab.click("Select Washer")
  for _ in 0..4 { tab.press_in("Washer on the floor", "right") }
  expect tab.value("Left edge, m") == "8.80" and figures(tab)[0] == "57.5 s"
  expect not tab.screen().contains("Washer would") and not tab.screen().contains("slid")
  for _ in 0..3 { tab.click("Undo") }
  expect tab.value("Left edge, m") == "8.50" and tab.is_disabled("Undo")
}

test "the arrow keys stop at another piece, and the page names it" {
  tab = open_example(screen: "Before")
  for _ in 0..4 { tab.press_in("Tool cabinet on the floor", "right") }
  expect tab.value("Left edge, m") == "3.40"
  expect tab.is_visible("Tool cabinet would overlap Bore grinder.")
}

test "a loop has footprints up to 300 steps, and none beyond" {
  set_time_limit(120s)
  tab = open_example()
  start_empty_floor(tab, "30")
  enter(tab, "Step length, m", "0.2")
  add_named(tab, "Before", "Grinder", "Near", ["1.6", "1.2", "0", "0"])
  add_named(tab, "Before", "Grinder", "Far", ["1.6", "1.2", "24", "19.8"])
  tab.type("Operator stands", "Above")
  expect figures(tab) == ["72.0 s", "50.0", "300"] and tab.count(css(".footprint")) == 300
  enter(tab, "Top edge, m", "20")
  expect figures(tab) == ["72.2 s", "49.9", "301"] and tab.count(css(".footprint")) == 0
  expect tab.count(css(".walking-loop polyline")) == 2
}
