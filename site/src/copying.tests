// Copying a correction from Before to After. The example's cycles are 57.0 s and 54.0 s.
import test_tabs { BrowserTab, css }
import ./helpers {
  add_job, add_named, box_fields, copy_from_before, enter, figures, go_to_sheet, open_example,
  place_of, reset_to_before, saved_text, select_in, showing, washer_moved,
}

with test_tabs

fn add_drum(tab: BrowserTab) {
  add_named(tab, "Before", "Obstacle", "Drum", ["0.6", "0.6", "2.7", "3.3"])
}

// Going by way of the sheet clears the fields of how a number was typed.
fn box_in_after(tab: BrowserTab, name: Str) -> List<Text> {
  tab.click("Sheet")
  select_in(tab, "After", name)
  box_fields.map(field => tab.value(field))
}

fn order_in_after(tab: BrowserTab) -> List<Text> {
  tab.click("After")
  tab.texts(css(".station .name"))
}

test "a corrected time is copied, as one saved step that changes After" {
  set_time_limit(120s)
  tab = open_example(screen: "Before")
  enter(tab, "Hand time at Gauge", "12")
  expect go_to_sheet(tab).output() == "Output rises by 14.8%"
  copy_from_before(tab, "Gauge")
  expect showing(tab) == "Before" and tab.value("Name") == "Gauge"
  expect tab.is_visible("Copied Gauge to After.")
  sheet = go_to_sheet(tab)
  expect sheet.cycles() == ["62.0 s", "59.0 s"] and sheet.output() == "Output rises by 5.1%"
  expect sheet.changes() == [washer_moved]

  tab.click("Before")
  tab.click("Undo")
  expect showing(tab) == "After" and tab.value("Hand time at Gauge") == "7.0"
  tab.click("Before")
  expect tab.value("Hand time at Gauge") == "12.0"
  tab.click("Redo")
  expect showing(tab) == "After" and tab.value("Hand time at Gauge") == "12.0"
  tab.reload()
  expect showing(tab) == "After" and tab.value("Hand time at Gauge") == "12.0"
}

test "a job is copied, and so is its removal" {
  set_time_limit(120s)
  tab = open_example(screen: "Before")
  add_job(tab, "Bore grinder")
  enter(tab, "Job name", "Dress wheel")
  enter(tab, "Job's running time, s", "30")
  expect go_to_sheet(tab).output() == "Output rises by 9.1%"
  copy_from_before(tab, "Bore grinder")
  expect figures(tab)[1] == "58.9 s"
  tab.click("After")
  expect figures(tab)[1] == "56.2 s" and go_to_sheet(tab).output() == "Output rises by 4.8%"

  tab.click("Before")
  tab.click("Remove the job")
  tab.click("Copy to After")
  expect go_to_sheet(tab).output() == "Output rises by 5.6%" and tab.count(css(".jobs")) == 0
}

test "a machine that was moved takes its new name, size and time where it now stands" {
  set_time_limit(120s)
  tab = open_example(screen: "Before")
  tab.click("Select Washer")
  enter(tab, "Name", "Rinse tank")
  enter(tab, "Depth, m", "1.8")
  enter(tab, "Running time at Rinse tank", "55")
  tab.click("Copy to After")
  expect box_in_after(tab, "Rinse tank") == ["1.20", "1.80", "4.00", "3.00"]
  expect (tab.value("Operator stands"), tab.value("From its top, m")) == ("east", "0.80")
  expect order_in_after(tab)[4] == "5 Rinse tank"
  sheet = go_to_sheet(tab)
  expect sheet.cycles() == ["59.0 s", "59.0 s"]
  expect sheet.findings()
    == ["1 step added each cycle", "Output is unchanged", "Rinse tank still sets the pace"]
}

test "a machine that was turned stays turned" {
  set_time_limit(120s)
  tab = open_example()
  tab.click("Select Washer")
  tab.click("Turn")
  tab.click("Before")
  enter(tab, "Depth, m", "1.8")
  tab.click("Copy to After")
  expect box_in_after(tab, "Washer") == ["1.80", "1.20", "4.00", "3.00"]
  expect (tab.value("Operator stands"), tab.value("From its left, m")) == ("south", "0.80")
  expect go_to_sheet(tab).changes() == ["Washer: moved 4.3 m, turned, new standing spot"]
}

test "a forgotten obstacle is added at the same place" {
  set_time_limit(120s)
  tab = open_example(screen: "Before")
  add_drum(tab)
  uncopied = go_to_sheet(tab)
  expect uncopied.changes() == [washer_moved, "Drum: removed"]
  expect uncopied.output() == "Output rises by 8.0%"
  copy_from_before(tab, "Drum")
  sheet = go_to_sheet(tab)
  expect sheet.cycles() == ["58.3 s", "55.3 s"] and sheet.output() == "Output rises by 5.4%"
  expect sheet.changes() == [washer_moved]
}

// It ends up this many places before the last of the order.
fn add_oiler(tab: BrowserTab, places_up: Int) {
  add_named(tab, "Before", "Rack", "Oiler", ["1", "0.6", "4.4", "5.5"])
  tab.type("Operator stands", "Above")
  enter(tab, "Hand time at Oiler", "3")
  tab.press_in(css(".stations li:last-child > button"), "space")
  for _ in 0..places_up { tab.press("up") }
  tab.press("space")
}

test "a forgotten station is added at its place in the order" {
  set_time_limit(120s)
  tab = open_example(screen: "Before")
  add_oiler(tab, 1)
  tab.click("Copy to After")
  expect order_in_after(tab)[5..] == ["6 Gauge", "7 Oiler", "8 Finished rings"]
  sheet = go_to_sheet(tab)
  expect sheet.cycles() == ["60.1 s", "57.1 s"] and sheet.changes() == [washer_moved]
}

test "a forgotten station follows the nearest earlier one that After still has" {
  set_time_limit(120s)
  tab = open_example()
  tab.click("Select Gauge")
  tab.click("Remove")
  add_oiler(tab, 1)
  tab.click("Copy to After")
  expect order_in_after(tab)[4..] == ["5 Washer", "6 Oiler", "7 Finished rings"]
  expect go_to_sheet(tab).cycles()[1] == "49.1 s"
}

test "a forgotten station that's first in Before is first in After" {
  set_time_limit(120s)
  tab = open_example(screen: "Before")
  add_oiler(tab, 7)
  tab.click("Copy to After")
  expect order_in_after(tab)[..2] == ["1 Oiler", "2 Blank rings"]
}

test "an obstacle that was added to both layouts is corrected, and not added again" {
  set_time_limit(120s)
  tab = open_example(screen: "Before")
  add_drum(tab)
  add_named(tab, "After", "Obstacle", "Drum", ["0.6", "0.6", "8.5", "4"])
  copy_from_before(tab, "Drum")
  expect tab.is_visible("After already has that.")
  enter(tab, "Width, m", "0.5")
  tab.click("Copy to After")
  expect box_in_after(tab, "Drum") == ["0.50", "0.60", "8.50", "4.00"]
  expect tab.count("Drum on the floor") == 1
}

test "a copy that would change nothing says so, and leaves nothing to undo" {
  tab = open_example(screen: "Before")
  copy_from_before(tab, "Washer")
  expect tab.is_visible("After already has that.") and tab.is_disabled("Undo")
  tab.click("After")
  expect place_of(tab, "Washer") == "translate(400 300)"
}

test "the button is only in Before, and only while there's a proposal" {
  tab = open_example()
  tab.click("Select Washer")
  expect not tab.is_visible("Copy to After")
  reset_to_before(tab)
  select_in(tab, "Before", "Washer")
  expect tab.is_visible("Turn") and not tab.is_visible("Copy to After")
}

test "a copy that doesn't fit says why, and changes nothing" {
  set_time_limit(120s)
  tab = open_example(screen: "Before")
  add_named(tab, "Before", "Obstacle", "Drum", ["0.6", "0.6", "4.2", "3.3"])
  kept = saved_text(tab)
  tab.click("Copy to After")
  expect tab.is_visible("That doesn't fit in After. Drum would overlap Washer.")
  expect not tab.is_visible("Copied Drum to After.") and saved_text(tab) == kept
  tab.click("Undo")
  expect showing(tab) == "Before"
}

test "an entry that's still being typed is part of the copy" {
  set_time_limit(120s)
  tab = open_example(screen: "Before")
  tab.click("Select Gauge")
  tab.type("Name", "Air gauge")
  if each(true, false) { tab.tap("Copy to After") } else { tab.click("Copy to After") }
  expect tab.is_visible("Copied Air gauge to After.")
  expect order_in_after(tab)[5] == "6 Air gauge"
}

test "the line under the floor mentions the button, while there's one to press" {
  tab = open_example(screen: "Before")
  expect tab.texts(css(".advice p")) == [
    "This is the cell as it is today. Changes here don't carry over unless you select a piece and press “Copy to After”.",
  ]
  tab.click("After")
  reset_to_before(tab)
  tab.click("Before")
  expect not tab.has_text(css(".advice"), "Copy to After")
}

test "a job's mark is copied with it" {
  set_time_limit(120s)
  tab = open_example(screen: "Before")
  add_job(tab, "Gauge")
  enter(tab, "Job's hand time, s", "7")
  enter(tab, "Once in, cycles", "5")
  tab.click("Job only")
  tab.click("Copy to After")
  expect figures(tab)[1] == "51.4 s"
  tab.click("After")
  expect tab.is_checked("Job only") and figures(tab)[1] == "47.6 s"
  sheet = go_to_sheet(tab)
  expect sheet.output() == "Output rises by 8.0%"
  expect sheet.takt_verdicts()
    == ["Misses the takt time of 50.0 s by 1.4 s", "Meets the takt time of 50.0 s"]
}
