import test_tabs { css, open_tab }

with test_tabs

test "the page opens with the example cell and its loop" {
  tab = open_tab("/")
  expect tab.count(css(".piece")) == 10
  expect tab.texts(css(".spot")) == ["1", "2", "3", "4", "5", "6", "7"]
  expect tab.count(css(".walking-loop polyline")) == 7
}

test "the editor and the sheet fit a phone and a tablet" {
  tab = open_tab("/")
  for width in [360, 768, 1024] {
    tab.resize(width, 800)
    for screen in ["Sheet", "After"] {
      tab.click(screen)
      expect not tab.overflows_horizontally(css("html"))
    }
  }
}
