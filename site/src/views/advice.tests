import test_tabs { css, wait }
import ../helpers { enter, open_triangle, place_of }

with test_tabs

test "the best place saves the walking that its button promises" {
  tab = open_triangle()
  tab.click("Select Gauge")
  wait(2s)
  expect tab.count(css(".places .pays")) > 0 and tab.count(css(".places .idles")) == 0

  // With the gauge's spot between the other two, the loop is 4 m there and 4 m back.
  best = css(".places circle:first-of-type")
  expect tab.attribute(best, "cx") == "230" and tab.attribute(best, "cy") == "290"
  tab.click("Move it to walk 4.0 s less")
  expect place_of(tab, "Gauge") == "translate(180 240)"
  expect tab.texts(css(".time-bar li.walk")) == ["Walk 12.0 s", "Walk 8.0 s"]
  expect tab.is_visible("No better place was found for it, facing this way.")
  tab.click("Undo")
  expect place_of(tab, "Gauge") == "translate(550 530)"
}

test "no place promises more output once a machine sets the pace" {
  tab = open_triangle()
  tab.click("Select Gauge")
  wait(2s)
  enter(tab, "Running time at Washer", "46")
  wait(2s)
  expect tab.count(css(".places .pays")) == 0 and tab.count(css(".places .idles")) > 0
  tab.press("escape")
  expect tab.count(css(".places")) == 0
}
