// Undo and Redo, by their buttons and by their keys, which first replay a field's unsaved typing.
import json
import test_tabs { BrowserTab, css, open_tab }
import ./helpers {
  add_job, add_piece, copy_from_before, enter, go_to_sheet, open_example, open_file, open_study,
  place_of, reset_to_before, saved_text, showing, study_of, triangle_study,
}
import ./rules/fixtures { closer_twins, triangle, twins, with_times }
import ./rules/study { Study }
import ./typed_fields { Field }

with test_tabs

// `screen` is where the change is made.
table Change | screen: Str | is_to_one_layout: Bool {
  time       | "Before"    | true
  place      | "After"     | true
  drag       | "Before"    | true
  add        | "After"     | true
  floor_size | "Before"    | true
  reset      | "After"     | true
  speed      | "Before"    | false
  title      | "After"     | false
  open_file  | "After"     | false
}

fn start() -> Study { study_of(twins(), after: closer_twins()) }

fn make(tab: BrowserTab, change: Change) {
  tab.click(change.screen)
  match change {
    :time => enter(tab, "Running time at A", "50")
    :place => tab.press_in("B on the floor", "right")
    :drag => {
      tab.point_at(css("#floor"), 190.0, 100.0)
      tab.pointer_down()
      tab.point_at(css("#floor"), 190.0, 300.0)
      tab.pointer_up()
    }
    :add => add_piece(tab, "Rack")
    :floor_size => enter(tab, "Floor width, m", "12")
    :reset => reset_to_before(tab)
    :speed => enter(tab, "Walking speed, m/s", "0.5")
    :title => enter(tab, "Name of the cell", "Line 3")
    // The file differs in just one layout, but it's still a whole study that's replaced.
    :open_file => {
      other = Study { ..start(), after: with_times(twins(), 1, 60, 10) }
      open_file(tab, "Twins.json", json.encode(other).bytes)
      tab.click("Replace")
    }
  }
}

// Presses the button from a screen, and checks which screen is then showing.
fn replay(tab: BrowserTab, button: Str, from: Str, change: Change) {
  tab.click(from)
  tab.click(button)
  expect showing(tab)
    == if change.is_to_one_layout and from != "Sheet" { change.screen } else { from }
}

test "each step of a history is undone and redone in sight" {
  set_time_limit(300s)
  from = each("Before", "After", "Sheet")
  tab = open_study(start())
  var kept: List<Text?> = [saved_text(tab)]
  for change in Change.all {
    make(tab, change)
    kept.push(saved_text(tab))
  }

  for i, change in reverse Change.all {
    replay(tab, "Undo", from, change)
    expect saved_text(tab) == kept[i]
  }

  for i, change in Change.all {
    replay(tab, "Redo", from, change)
    expect saved_text(tab) == kept[i + 1]
  }
}

test "Undo and Redo show the layout whose time they change" {
  tab = open_study(study_of(twins(), after: closer_twins()))
  tab.click("Before")
  enter(tab, "Running time at A", "50")
  for (button, time) in [("Undo", "40.0"), ("Redo", "50.0")] {
    tab.click("After")
    tab.click(button)
    expect showing(tab) == "Before" and tab.value("Running time at A") == time
  }

  tab.click("Sheet")
  tab.click("Undo")
  expect showing(tab) == "Sheet"
}

test "undo can't erase what another tab has saved" {
  tab = open_study(triangle_study(), screen: "After")
  tab.press_in("Gauge on the floor", "left")
  open_tab("/").press_in("Washer on the floor", "left")
  expect place_of(tab, "Washer") == "translate(540 70)" and tab.is_disabled("Undo")
}

// The focus is left in the new job's name.
fn add_a_job_after_a_copy(tab: BrowserTab) {
  enter(tab, "Hand time at Gauge", "12")
  copy_from_before(tab, "Gauge")
  add_job(tab, "Bore grinder")
}

fn gauge_times(tab: BrowserTab) -> List<Text> {
  ["Before", "After"].map(screen => {
    tab.click("Sheet")
    tab.click(screen)
    tab.value("Hand time at Gauge")
  })
}

test "Ctrl+Z straight after adding a job takes back the job, and no older entry" {
  set_time_limit(120s)
  tab = open_example(screen: "Before")
  add_a_job_after_a_copy(tab)
  tab.press("ctrl+z")
  expect tab.is_visible("Add an occasional job")
  expect gauge_times(tab) == ["12.0", "12.0"]
    and go_to_sheet(tab).output() == "Output rises by 5.1%"
  tab.reload()
  expect go_to_sheet(tab).output() == "Output rises by 5.1%"
}

test "Ctrl+Z in a job's half typed name takes back only the typing" {
  set_time_limit(120s)
  tab = open_example(screen: "Before")
  add_a_job_after_a_copy(tab)
  tab.type("Job name", "Dress")
  tab.press("ctrl+z")
  expect tab.value("Job name") == "Occasional job"
  expect gauge_times(tab) == ["12.0", "12.0"]
  tab.click("Before")
  expect tab.value("Job name") == "Occasional job"
}

test "Ctrl+Z in a field that has just been saved is Undo, and Ctrl+Shift+Z is Redo" {
  set_time_limit(120s)
  tab = open_example(screen: "Before")
  enter(tab, "Hand time at Gauge", "12")
  tab.press("ctrl+z")
  expect tab.value("Hand time at Gauge") == "7.0" and tab.is_disabled("Undo")
  tab.press("ctrl+shift+z")
  expect tab.value("Hand time at Gauge") == "12.0" and tab.is_disabled("Redo")
}

// The gauge is left selected, with every field showing, and the last step is an entry at the
// washer.
fn add_a_job_and_then_a_time(tab: BrowserTab) {
  add_job(tab, "Gauge")
  enter(tab, "Hand time at Washer", "8")
}

test "in any field, the keys replay unsaved typing alone, and otherwise the saved steps" {
  set_time_limit(300s)
  chosen = Field.all[each(0..Field.all.size)]
  (field, entry) = (chosen.label, chosen.entry)
  tab = open_study(triangle_study(), screen: "After")
  add_a_job_and_then_a_time(tab)
  (first, shown) = (saved_text(tab), tab.value(field))
  enter(tab, field, entry)
  second = saved_text(tab)
  expect second != first

  tab.press("2")
  for (key, text) in [
    ("ctrl+shift+z", "{entry}2"),
    ("ctrl+z", "{entry}"),
    ("ctrl+shift+z", "{entry}2"),
    ("ctrl+z", "{entry}"),
  ] {
    tab.press(key)
    expect tab.value(field) == text and saved_text(tab) == second
  }

  tab.press("ctrl+z")
  expect tab.value(field) == shown and saved_text(tab) == first

  // There's a step to redo, but it waits until the typing has gone.
  tab.type(field, entry)
  tab.press("ctrl+shift+z")
  expect tab.value(field) == entry and saved_text(tab) == first
  tab.press("ctrl+z")
  tab.press("tab")
  expect tab.value(field) == shown and saved_text(tab) == first
  tab.press_in(field, "ctrl+shift+z")
  expect saved_text(tab) == second

  // Nothing is left behind to be saved as the focus moves on.
  for _ in 0..2 { tab.press("ctrl+z") }
  tab.press("tab")
  expect tab.value("Hand time at Washer") == "4.0"
  for _ in 0..2 { tab.click("Redo") }
  expect saved_text(tab) == second and tab.is_disabled("Redo")
}

test "typing that was refused is still unsaved, and typing that's brought back can be saved" {
  set_time_limit(120s)
  (field, shown, refused) = each(
    ("Hand time at Gauge", "6.0", "abc"),
    ("Hand time at Gauge", "6.0", ""),
    ("Name", "Gauge", " "),
  )
  tab = open_study(triangle_study(), screen: "After")
  add_a_job_and_then_a_time(tab)
  kept = saved_text(tab)
  enter(tab, field, refused)
  tab.press("ctrl+z")
  expect tab.value(field) == shown and saved_text(tab) == kept
  tab.type(field, "9")
  for key in ["ctrl+z", each("ctrl+shift+z", "ctrl+y"), "enter"] { tab.press(key) }
  expect tab.value(field) == "9" and saved_text(tab) != kept
  tab.click("Undo")
  expect saved_text(tab) == kept
}

test "taking back typing leaves whole a name that's longer than its field takes" {
  set_time_limit(120s)
  title = "x".repeat(90)
  tab = open_study(Study { ..triangle_study(), title }, screen: "After")
  tab.type("Name of the cell", "Line 1")
  for key in ["ctrl+z", "tab"] { tab.press(key) }
  expect tab.value("Name of the cell") == title and tab.is_disabled("Undo")
}

test "Ctrl+Z doesn't bring back what another tab has replaced" {
  set_time_limit(120s)
  tab = open_study(triangle_study(), screen: "After")
  add_a_job_and_then_a_time(tab)
  tab.type("Hand time at Gauge", "9")
  if each(true, false) { tab.press("ctrl+z") }
  theirs = json.encode(Study { ..triangle_study(), before: with_times(triangle(), 3, 80, 30) })
  tab.store(:unsent, "study", theirs)
  for key in ["ctrl+z", "tab"] { tab.press(key) }
  expect tab.value("Hand time at Gauge") == "8.0" and saved_text(tab) == theirs
}

test "Ctrl+Z straight after marking a job takes back the mark, and leaves the job" {
  tab = open_example(screen: "Before")
  add_job(tab, "Gauge")
  tab.click("Job only")
  expect tab.is_checked("Job only")
  tab.press("ctrl+z")
  expect not tab.is_checked("Job only") and tab.value("Job name") == "Occasional job"
}
