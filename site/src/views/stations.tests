import test_tabs { css, role, wait }
import ../helpers { attributes, enter, figures, open_study, tab_to, triangle_study, verdict }

with test_tabs

test "hand and running times set the cycle" {
  tab = open_study(triangle_study(), screen: "After")
  enter(tab, "Hand time at Washer", "5.5")
  expect figures(tab)[0] == "28.5 s"
  enter(tab, "Running time at Washer", "30")
  expect figures(tab)[0] == "35.5 s"
  expect verdict(tab)[0] == "Washer sets the pace"
  expect verdict(tab)[1].starts_with("The operator waits there for 7.0 s.")
}

test "machines that tie for the pace are all named and tagged" {
  tab = open_study(triangle_study(), screen: "After")
  expect tab.count(css(".pace-tag")) == 0
  enter(tab, "Running time at Washer", "36")
  expect tab.attribute(css(".pace-tag"), "transform") == "translate(600 76)"
  enter(tab, "Running time at Gauge", "34")
  expect tab.count(css(".pace-tag")) == 2 and verdict(tab)[1].ends_with("The same goes for Gauge.")
}

test "a time that's left half entered goes to the layout that it was typed in" {
  tab = open_study(triangle_study(), screen: "After")
  tab.type("Hand time at Washer", "9")
  tab.click("Before")
  expect tab.value("Hand time at Washer") == "4.0"
  tab.click("After")
  expect tab.value("Hand time at Washer") == "9.0"
}

test "the loop follows the order of the list" {
  tab = open_study(triangle_study(), screen: "After")
  tab.press_in(css(".stations li:first-child > button"), "space")
  tab.press("down")
  tab.press("space")
  expect tab.texts(css(".station .name")) == ["1 Washer", "2 Grinder", "3 Gauge"]
  expect attributes(tab, ".walking-loop polyline", "points")
    == ["600,200 200,200", "200,200 600,500", "600,500 600,200"]
  expect tab.attribute(css(".spot", text: "1"), "transform") == "translate(600 200)"
}

test "the keyboard can find out what hand time means" {
  tab = open_study(triangle_study(), screen: "After")
  expect tab_to(tab, css("small", text: "Hand, s"))
  wait(1s)
  expect tab.texts(role(:tooltip)) == ["The operator unloads, loads and starts it"]
}
