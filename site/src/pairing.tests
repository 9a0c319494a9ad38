// How the page pairs the pieces that were added to each layout by hand.
import random
import test_tabs { BrowserTab, css }
import ./helpers {
  add_named, add_piece, enter, go_to_sheet, open_example, open_study, saved_text, study_of,
  triangle_study, washer_moved,
}
import ./rules/layout { Layout }
import ./rules/piece { Piece }
import ./rules/random_cells { any_cell, any_proposal }

with test_tabs

// Their names don't tell them apart, so this goes by the left and top edges, in centimetres.
fn select_at(tab: BrowserTab, screen: Str, x: Int, y: Int) {
  tab.click(screen)
  tab.press_in(css(".piece[transform='translate({x} {y})']"), "enter")
}

test "two gauges with one name that swap places in the order haven't moved, and are copied apart" {
  set_time_limit(300s)
  tab = open_example(screen: "Before")
  for screen in ["Before", "After"] {
    for left in ["9.2", "0.2"] {
      add_named(tab, screen, "Gauge", "Air gauge", ["0.6", "0.6", left, "0.4"])
    }
  }

  tab.press_in(css(".stations li:last-child > button"), "space")
  for key in ["up", "space"] { tab.press(key) }
  expect go_to_sheet(tab).changes().map(it => "{it.cut(':').0}") == ["Washer", "New order"]

  select_at(tab, "Before", 920, 40)
  enter(tab, css(".stations li:nth-child(8) input[aria-label^=Hand]"), "20")
  tab.click("Copy to After")
  tab.click("After")
  for (number, x, time) in [(8, 20, "6.0"), (9, 920, "20.0")] {
    row = ".stations li:nth-child({number})"
    tab.click(css("{row} .name"))
    expect tab.attribute(css(".piece[aria-pressed=true]"), "transform") == "translate({x} 40)"
    expect tab.value(css("{row} input[aria-label^=Hand]")) == time
  }
}

const first_drum = ["0.6", "0.6", "2.7", "3.3"]
const second_drum = ["0.6", "0.6", "9.3", "2.3"]

test "drums with one name are paired by place, then by being the last, and otherwise not at all" {
  set_time_limit(300s)
  tab = open_example(screen: "Before")
  for box in [first_drum, second_drum] { add_named(tab, "Before", "Obstacle", "Drum", box) }
  for box in [second_drum, first_drum] { add_named(tab, "After", "Obstacle", "Drum", box) }
  expect go_to_sheet(tab).changes() == [washer_moved]

  select_at(tab, "After", 930, 230)
  enter(tab, "Left edge, m", "8.5")
  enter(tab, "Top edge, m", "4")
  expect go_to_sheet(tab).changes() == [washer_moved, "Drum: moved 1.9 m"]

  select_at(tab, "After", 270, 330)
  enter(tab, "Top edge, m", "3")
  unpaired: List<Text> = ["Drum: added", "Drum: added", "Drum: removed", "Drum: removed"]
  expect go_to_sheet(tab).changes()[1..] == unpaired
  kept = saved_text(tab)
  (x, y) = each((270, 330), (930, 230))
  select_at(tab, "Before", x, y)
  tab.click("Copy to After")
  expect tab.is_visible(
    "It isn't clear which Drum is which. Give them different names, in Before and in After."
  )
  expect saved_text(tab) == kept

  // The last step is still the move.
  tab.click("Undo")
  expect go_to_sheet(tab).changes() == [washer_moved, "Drum: moved 1.9 m"]
  tab.click("Redo")

  for (screen, top) in [("Before", 330), ("After", 300)] {
    select_at(tab, screen, 270, top)
    enter(tab, "Name", "Oil drum")
  }

  sheet = go_to_sheet(tab)
  expect sheet.changes() == [washer_moved, "Drum: moved 1.9 m", "Oil drum: moved 0.3 m"]
  expect sheet.output() == "Output rises by 5.2%"
}

test "a forgotten machine that's added to both layouts is no change" {
  tab = open_study(triangle_study(), screen: "After")
  tab.press_in("Gauge on the floor", "left")
  for screen in ["Before", "After"] {
    tab.click(screen)
    add_piece(tab, "Grinder")
    enter(tab, "Running time at Grinder 2", "90")
  }

  sheet = go_to_sheet(tab)
  expect sheet.changes() == ["Gauge: moved 0.1 m"]
  expect sheet.findings()[2] == "Grinder 2 still sets the pace"
}

// All that the page says or draws about how the layouts differ.
fn differences(before: Layout, after: Layout) -> (Int, Int, List<Text>) {
  tab = open_study(study_of(before, after: after))
  on_the_floor = tab.count(css(".old-place"))
  tab.click("Sheet")
  found = (on_the_floor, tab.count(css(".old-place")), tab.texts(css(".findings li, .changes li")))

  // It would redraw its sheet for the next study.
  tab.close()
  found
}

test "a proposal reads the same whether its pieces were copied or entered again" (seed: u32) {
  set_time_limit(300s)
  var rng = random.new(seed)
  before = any_cell(edit rng)
  copied = any_proposal(edit rng, before)
  var entered = Layout(copied.width, copied.depth)
  for it in copied.pieces { entered.put(Piece { ..it, id: it.id + 100 * rng.below(2) }) }
  expect differences(before, entered) == differences(before, copied)
}
