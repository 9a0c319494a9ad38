// Ctrl+Z takes back a field's unsaved typing, and otherwise does just what the Undo button does.
import test_tabs { BrowserTab }
import ./helpers { copy_over, enter, open_before, output }

with test_tabs

// The focus is left in the new job's name.
fn add_a_job_after_a_copy() -> BrowserTab {
  tab = open_before()
  enter(tab, "Hand time at Gauge", "12")
  copy_over(tab, "Gauge")
  tab.click("Select Bore grinder")
  tab.click("Add an occasional job")
  tab
}

fn gauge_times(tab: BrowserTab) -> List<Text> {
  ["Before", "After"].map(screen => {
    tab.click("Sheet")
    tab.click(screen)
    tab.value("Hand time at Gauge")
  })
}

test "Ctrl+Z straight after adding a job takes back the job, and no older entry" {
  set_time_limit(120s)
  tab = add_a_job_after_a_copy()
  tab.press("ctrl+z")
  expect tab.is_visible("Add an occasional job")
  expect gauge_times(tab) == ["12.0", "12.0"] and output(tab) == "Output rises by 5.1%"
  tab.reload()
  expect output(tab) == "Output rises by 5.1%"
}

test "Ctrl+Z in a job's half typed name takes back only the typing" {
  set_time_limit(120s)
  tab = add_a_job_after_a_copy()
  tab.type("Job name", "Dress")
  tab.press("ctrl+z")
  expect tab.value("Job name") == "Occasional job"
  expect gauge_times(tab) == ["12.0", "12.0"]
  tab.click("Before")
  expect tab.value("Job name") == "Occasional job"
}

test "Ctrl+Z in a field that has just been saved is Undo, and Ctrl+Shift+Z is Redo" {
  set_time_limit(120s)
  tab = open_before()
  enter(tab, "Hand time at Gauge", "12")
  tab.press("ctrl+z")
  expect tab.value("Hand time at Gauge") == "7.0" and tab.is_disabled("Undo")
  tab.press("ctrl+shift+z")
  expect tab.value("Hand time at Gauge") == "12.0" and tab.is_disabled("Redo")
}
