// A floor of any size can be read in a window of 1440 by 900.
import test_tabs { BrowserTab, css, role, wait }
import ./helpers { go_to_sheet, open_study, place_of, study_of, tab_to }
import ./rules/example
import ./rules/fixtures { grinder, line_of_eight, wall }
import ./rules/layout { Layout }
import ./rules/piece { Piece }

with test_tabs

fn expect_readable_numbers(tab: BrowserTab, count: Int) {
  boxes = tab.bounding_boxes(css(".spot text"))
  expect boxes.size == count

  // A line of text is at most 1.2 times as tall as its type.
  for box in boxes { expect box.height >= 12.0 }
}

test "a line of eight machines has readable numbers, and the same loop on any floor" {
  set_time_limit(120s)
  (width, depth) = each((2400, 500), (3000, 3000))
  tab = open_study(study_of(line_of_eight(width, depth)), device: :desktop)
  expect tab.texts(css(".spot")) == ["1", "2", "3", "4", "5", "6", "7", "8"]
  expect_readable_numbers(tab, 8)
  expect tab.count(css("#floor .leader")) == 0
  sheet = go_to_sheet(tab)
  expect_readable_numbers(tab, 16)
  expect sheet.measures()[1] == "Length of the loop | 40.6 m | 40.6 m | no change"
}

fn with_one_grinder(width: Int, depth: Int) -> Layout {
  var floor = Layout(width, depth)
  floor.put(grinder(1, "A", 0))
  floor
}

test "a number is readable on a floor of any shape, and beside a larger one on the sheet" {
  set_time_limit(120s)
  (width, depth) = each((200, 3000), (3000, 200), (1000, 780), (1500, 1500))
  tab = open_study(
    study_of(with_one_grinder(200, 200), after: with_one_grinder(width, depth)),
    device: :desktop,
  )
  expect_readable_numbers(tab, 1)
  tab.click("Sheet")
  expect_readable_numbers(tab, 2)
}

test "no number hides another when a tight cell stands on the largest floor" {
  var floor = example.finished().layout(:after)
  floor.resize(3000, 3000)
  tab = open_study(study_of(floor), device: :desktop)
  for screen in ["Before", "Sheet"] {
    tab.click(screen)
    expect tab.count(css(":is(#floor, .half) .leader")) > 0
    discs = tab.bounding_boxes(css(".spot g circle"))
    for i, disc in discs {
      for other in discs[..i] {
        (across, down) = (disc.x - other.x, disc.y - other.y)
        expect (across * across + down * down).sqrt() >= disc.width
      }
    }
  }
}

test "every name can be read on the floor, by mouse and by keyboard" {
  set_time_limit(180s)
  (width, depth) = each((2400, 500), (3000, 3000))
  var floor = line_of_eight(width, depth)

  // It's a speck, and just beside the first number.
  floor.put(Piece { ..wall(145, 230, 10, 10), name: "Air line for the first three grinders" })
  tab = open_study(study_of(floor), device: :desktop)
  for it in floor.pieces {
    tab.point_at(css("#floor"), F64(it.center().x), F64(it.center().y))
    wait(500ms)
    expect tab.texts(role(:tooltip)) == ["{it.name}"]
  }

  tab.hover(css("h1"))
  for it in floor.pieces {
    expect tab_to(tab, "{it.name} on the floor")
    wait(500ms)
    expect tab.texts(role(:tooltip)) == ["{it.name}"]
  }
}

test "a name that's showing doesn't get in the way of a drag, or of Escape" {
  var floor = line_of_eight(3000, 3000)
  floor.put(wall(100, 330, 100, 60))
  tab = open_study(study_of(floor), device: :desktop)
  tab.point_at(css("#floor"), 150.0, 360.0)
  wait(1s)
  expect tab.bounding_box(role(:tooltip)).overlaps(tab.bounding_box(css(".spot", text: "1")))
  tab.point_at(css("#floor"), 150.0, 240.0)
  tab.pointer_down()
  tab.point_at(css("#floor"), 290.0, 140.0)
  tab.pointer_up()

  // The number was taken 40 cm below its middle, so it's let go at (290, 100), beside the right
  // side.
  expect tab.attribute(css(".spot", text: "1"), "transform") == "translate(270 100)"

  tab.point_at(css("#floor"), 730.0, 80.0)
  tab.pointer_down()
  tab.point_at(css("#floor"), 730.0, 880.0)
  wait(1s)
  expect place_of(tab, "Grinder 3") == "translate(640 840)"
  tab.press("escape")
  expect place_of(tab, "Grinder 3") == "translate(640 40)"
}
