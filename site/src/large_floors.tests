// A floor of any size can be read in a window of 1440 by 900.
import test_tabs { BrowserTab, css }
import ./helpers { come_back_to }
import ./rules/example
import ./rules/fixtures { grinder, line_of_eight }
import ./rules/layout { Layout }
import ./rules/study { Study }

with test_tabs

fn open_floor(before: Layout, after: Layout? = none) -> BrowserTab {
  tab = come_back_to(Study { title: "Line", before, after })
  tab.resize(1440, 900)
  tab
}

fn expect_readable_numbers(tab: BrowserTab, count: Int) {
  boxes = tab.bounding_boxes(css(".spot text"))
  expect boxes.size == count

  // A line of text is at most 1.2 times as tall as its type.
  for box in boxes { expect box.height >= 12.0 }
}

test "a line of eight machines has readable numbers, and the same loop on any floor" {
  set_time_limit(120s)
  (width, depth) = each((2400, 500), (3000, 3000))
  tab = open_floor(line_of_eight(width, depth))
  expect tab.texts(css(".spot")) == ["1", "2", "3", "4", "5", "6", "7", "8"]
  expect_readable_numbers(tab, 8)
  tab.click("Sheet")
  expect_readable_numbers(tab, 16)
  expect tab.texts(css("tbody span")).chunks(4).map(row => row.join(" | "))[1]
    == "Length of the loop | 40.6 m | 40.6 m | no change"
}

fn with_one_grinder(width: Int, depth: Int) -> Layout {
  var floor = Layout(width, depth)
  floor.put(grinder(1, "A", 0))
  floor
}

test "a number is readable on a floor of any shape, and beside a larger one on the sheet" {
  set_time_limit(120s)
  (width, depth) = each((200, 3000), (3000, 200), (1000, 780), (1500, 1500))
  tab = open_floor(with_one_grinder(200, 200), after: with_one_grinder(width, depth))
  expect_readable_numbers(tab, 1)
  tab.click("Sheet")
  expect_readable_numbers(tab, 2)
}

test "no number hides another when a tight cell stands on the largest floor" {
  var floor = example.finished().layout(:after)
  floor.resize(3000, 3000)
  tab = open_floor(floor)
  for screen in ["Before", "Sheet"] {
    tab.click(screen)
    discs = tab.bounding_boxes(css(".spot g circle"))
    for i, disc in discs {
      for other in discs[..i] {
        (across, down) = (disc.x - other.x, disc.y - other.y)
        expect (across * across + down * down).sqrt() >= disc.width
      }
    }
  }
}
