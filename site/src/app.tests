import test_tabs { css, open_tab }

with test_tabs

test "the page opens with the example cell and its loop" {
  tab = open_tab("/")
  expect tab.count(css(".piece")) == 10
  expect tab.texts(css(".spot")) == ["1", "2", "3", "4", "5", "6", "7"]
  expect tab.count(css(".walking-loop polyline")) == 7
}

test "the editor and the sheet fit a phone and a tablet" {
  tab = open_tab("/")
  for width in [360, 768, 1024] {
    tab.resize(width, 800)
    for screen in ["Sheet", "After"] {
      tab.click(screen)
      expect not tab.overflows_horizontally(css("html"))
    }
  }
}

test "the keys in the help work on the floor, and not in a field" {
  tab = open_tab("/")
  tab.click("How it works")
  expect tab.is_visible("Move 10 cm left")
  tab.click("Close")
  tab.press_in("Gauge on the floor", "r")
  expect tab.value("Width, m") == "0.80"
  tab.press_in("Name", "delete")
  expect tab.count(css(".piece")) == 10
  tab.press_in("Gauge on the floor", "delete")
  expect tab.count(css(".piece")) == 9
}
