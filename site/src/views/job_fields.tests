import test_tabs { BrowserTab, css }
import ../helpers {
  add_job, enter, figures, go_to_sheet, open_example, open_study, pass_on_as_a_file, showing,
  study_of,
}
import ../rules/fixtures { sampled_cell, small_cell, wall }

with test_tabs

fn add_timed_job(tab: BrowserTab, station: Str, hand: Str, run: Str, once_in: Str) {
  add_job(tab, station)
  enter(tab, "Job's hand time, s", hand)
  enter(tab, "Job's running time, s", run)
  enter(tab, "Once in, cycles", once_in)
}

test "a job is added, named, timed and removed" {
  tab = open_study(study_of(small_cell()))
  add_job(tab, "B")
  expect tab.is_focused("Job name") and figures(tab) == ["46.0 s", "46.0 s", "78.3", "17"]
  enter(tab, "Job name", "Dress wheel")
  enter(tab, "Job's running time, s", "25")
  enter(tab, "Once in, cycles", "20")
  expect figures(tab) == ["46.0 s", "47.3 s", "76.1", "17"]
  expect tab.texts(css(".station .job")) == ["Dress wheel, once in 20"]
  tab.click("Remove the job")
  expect figures(tab) == ["46.0 s", "78.3", "17"] and tab.count(css(".station .job")) == 0
}

test "only a station can have a job, and only one with a job can be job only" {
  var before = small_cell()
  before.put(wall(800, 400, 50, 50))
  tab = open_study(study_of(before))
  tab.click("Select A")
  expect tab.is_visible("Add an occasional job") and not tab.is_visible("Job only")
  tab.press_in("Wall on the floor", "enter")
  expect not tab.is_visible("Add an occasional job")
}

test "a job-only station keeps its number and its times, which are shown as unused" {
  tab = open_study(study_of(small_cell()))
  add_timed_job(tab, "Gauge", "40", "0", "5")
  expect figures(tab)[1] == "51.0 s" and tab.count(css(".unused")) == 0
  tab.click("Job only")
  expect figures(tab) == ["46.0 s", "49.6 s", "72.6", "10"]
  expect tab.texts(css(".station.unused > :is(.name, .job)"))
    == ["3 Gauge", "Occasional job, once in 5. Job only, so these times are unused."]
  expect tab.count(css(".unused input")) == 3 and tab.is_visible("Unused")
  expect (tab.value("Hand time at Gauge"), tab.value("Running time at Gauge")) == ("7.0", "5.0")
  tab.click("Job only")
  expect figures(tab)[1] == "51.0 s" and tab.count(css(".unused")) == 0
}

test "removing a job brings its job-only station back into the cycle" {
  tab = open_study(study_of(sampled_cell()))
  tab.click("Select Gauge")
  tab.click("Remove the job")
  expect figures(tab) == ["46.0 s", "78.3", "17"]
}

test "a job belongs to its layout, and stays with a station that's moved or turned" {
  tab = open_study(study_of(small_cell()))
  add_timed_job(tab, "A", "0", "30", "10")
  tab.click("After")
  enter(tab, "Once in, cycles", "2")
  tab.press_in("A on the floor", "down")
  tab.click("Turn")
  expect tab.value("Once in, cycles") == "2"
  tab.click("Before")
  expect tab.value("Once in, cycles") == "10" and figures(tab)[1] == "46.5 s"
}

test "a job and its mark can be undone, and outlast a reload and a download" {
  tab = open_example()
  add_timed_job(tab, "Gauge", "7", "0", "5")
  unmarked = figures(tab)
  tab.click("Job only")
  marked = figures(tab)
  expect (marked[0], marked[1], marked[3]) == ("46.0 s", "47.6 s", "30")
  expect tab.texts(css(".jobs .figure")) == ["5", "54.0 s", "8.0 s"]
  tab.click("Before")
  tab.click("Undo")
  expect showing(tab) == "After" and not tab.is_checked("Job only") and figures(tab) == unmarked
  tab.click("Redo")
  expect tab.is_checked("Job only")
  tab.reload()
  expect figures(tab) == marked
  other = pass_on_as_a_file(tab)
  expect figures(other) == marked
  sheet = go_to_sheet(other)
  expect sheet.findings() == [
    "6 steps saved each cycle",
    "Output rises by 19.7%",
    "The operator and Bore grinder now both set the pace",
  ]
  expect sheet.changes().has("Gauge: job “Occasional job” added, now job only")
}
