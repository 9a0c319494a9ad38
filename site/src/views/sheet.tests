import test_tabs { css, role }
import ../helpers {
  add_job, attributes, enter, figures, go_to_sheet, open_example, open_study, study_of,
  triangle_study, verdict,
}
import ../rules/fixtures {
  closer_twins, sampled_cell, small_cell, three_jobs, triangle, twins, wall, with_times,
}
import ../rules/layout { Layout }
import ../rules/piece { Piece }
import ../rules/study { Study }

with test_tabs

test "the sheet shows the steps saved, and who now sets the pace" {
  var after = triangle()
  after.put(Piece { ..after.pieces[2], y: 330 })
  tab = open_study(Study { ..triangle_study(), after })
  enter(tab, "Shift, minutes", "450")
  sheet = go_to_sheet(tab)
  expect sheet.findings()
    == ["4 steps saved each cycle", "Output rises by 8.0%", "Grinder now sets the pace"]
  expect sheet.measures() == [
    "Steps a cycle | 17 | 13 | −4",
    "Length of the loop | 12.0 m | 9.1 m | −2.9 m",
    "Hand work | 15.0 s | 15.0 s | no change",
    "Walking | 12.0 s | 9.1 s | −2.9 s",
    "Waiting | 0.0 s | 0.9 s | +0.9 s",
    "Cycle | 27.0 s | 25.0 s | −2.0 s",
    "Parts an hour | 133.3 | 144.0 | +10.7",
    "Parts a shift | 1,000 | 1,080 | +80",
    "Walked in a shift | 12,000.0 m | 9,849.6 m | −2,150.4 m",
  ]
  expect tab.texts(css("tbody .worse")) == ["+0.9 s"]
  expect sheet.changes() == ["Gauge: moved 2.0 m"]
  expect tab.texts(css(".half .total"))
    == ["The operator sets the pace 27.0 s", "Grinder sets the pace 25.0 s"]
  expect tab.texts(css(".half .cycle-line")) == ["Cycle 27.0 s", "Cycle 25.0 s"]
  expect attributes(tab, ".is-before polyline", "points")[1] == "600,200 600,500"
  expect attributes(tab, ".is-after polyline", "points")[1] == "600,200 600,300"
  expect tab.attribute(css(".is-after .piece.kind-gauge"), "transform") == "translate(550 330)"
  expect tab.attribute(css(".is-after .pace-tag"), "transform") == "translate(200 76)"
}

test "a proposal that adds steps can still raise output" {
  // The washer needed 40 s. The wall adds 15 cm to the loop, which is then just under 21 steps.
  before = with_times(triangle(), 2, 40, 360)
  var after = triangle()
  after.put(wall(390, 0, 20, 220))
  after.reorder(3, 2)
  tab = open_study(Study { ..triangle_study(), before, after })
  enter(tab, "Step length, m", "0.59")
  sheet = go_to_sheet(tab)
  expect sheet.findings()
    == ["1 step added each cycle", "Output rises by 47.1%", "The operator now sets the pace"]
  expect sheet.changes() == [
    "Washer: running time 36.0 s → 10.0 s",
    "Wall: added",
    "New order: Grinder → Gauge → Washer",
  ]

  // A shift has time for 1,014.7 cycles, and a part that isn't finished doesn't count.
  expect sheet.measures()[7] == "Parts a shift | 690 | 1,014 | +324"
  expect tab.count(css(".is-before .pace-tag")) == 1 and tab.count(css(".is-after .pace-tag")) == 0
  expect tab.has_text(css(".basis"), "walking 100 cm a second in steps of 59 cm")
}

test "twin grinders are both named, in the editor and on the sheet" {
  tab = open_study(study_of(with_times(twins(), 2, 60, 300), after: twins()))
  expect verdict(tab) == [
    "A and B set the pace",
    "The operator waits at A for 28.0 s. Less walking won't raise output until its hand or running time is cut. The same goes for B.",
  ]
  sheet = go_to_sheet(tab)
  expect sheet.findings()[2] == "A and B now set the pace"
  expect tab.texts(css(".half .total")) == ["A sets the pace 46.0 s", "A and B set the pace 46.0 s"]
}

fn twins_running_for(run: Int) -> Layout { with_times(with_times(twins(), 1, 60, run), 2, 60, run) }

test "the sheet says whether a tie still sets the pace, or now does" {
  set_time_limit(120s)
  (after, cycle, waiting, finding) = each(
    (closer_twins(), "46.0 s", "Wait 30.0 s", "A and B still set the pace"),
    (with_times(twins(), 1, 60, 300), "46.0 s", "Wait 28.0 s", "B still sets the pace"),
    (twins_running_for(120), "18.0 s", "Wait 0.0 s", "The operator, A and B now set the pace"),
    (twins_running_for(100), "18.0 s", "Wait 0.0 s", "The operator now sets the pace"),
  )
  tab = open_study(study_of(twins(), after: after))
  expect figures(tab)[0] == cycle and tab.texts(css(".time-bar li.wait"))[1] == waiting
  sheet = go_to_sheet(tab)
  expect sheet.findings()[2] == finding
}

test "the advice names both of the twins that less walking would leave setting the pace" {
  tab = open_study(study_of(twins(), after: twins_running_for(100)))
  expect verdict(tab)[1]
    == "Cutting up to 2.0 s of walking raises output. After that, A and B set the pace."
}

test "the sheet says so when nothing has changed" {
  tab = open_study(triangle_study(), screen: "After")
  sheet = go_to_sheet(tab)
  expect sheet.findings()[0] == "No steps saved"
  expect tab.has_text(css(".notes"), "Nothing yet.")
}

test "the sheet makes no claims for a layout that has no loop" {
  tab = open_study(Study { ..Study.empty(), after: triangle() })
  tab.click("Sheet")
  expect tab.is_visible("The layouts can be compared once both have a loop.")
  expect tab.count(css(".findings, table")) == 0
}

test "a distance that's past the end of a side is taken as the end, and no more" {
  tab = open_study(triangle_study(), screen: "After")
  tab.click("Select Gauge")
  for (screen, distance) in [("Before", "1"), ("After", "5")] {
    tab.click(screen)
    enter(tab, "From its left, m", distance)
  }

  sheet = go_to_sheet(tab)
  expect sheet.changes().is_empty()
  tab.click("After")
  enter(tab, "Width, m", "3")
  expect tab.attribute(css(".spot", text: "3"), "transform") == "translate(650 500)"
}

test "the sheet says by how much each layout misses the takt time, in print too" {
  set_time_limit(120s)
  tab = open_example()
  expect go_to_sheet(tab).takt_verdicts()
    == ["Misses the takt time of 50.0 s by 7.0 s", "Misses the takt time of 50.0 s by 4.0 s"]
  tab.set_printing(true)
  expect tab.texts(css(".half p.takt")).size == 2
}

test "a job can make the sheet miss a takt time that its charted cycle is inside" {
  set_time_limit(120s)
  tab = open_example()
  tab.click("New")
  tab.click(role(:menuitem, "The example, as a U-shaped cell"))
  add_job(tab, "Bore grinder")
  enter(tab, "Job's running time, s", "60")
  expect go_to_sheet(tab).takt_verdicts()[1] == "Misses the takt time of 50.0 s by 2.0 s"
  expect tab.texts(css(".is-after .cycle-line")) == ["Cycle 46.0 s"]
  tab.click("After")
  enter(tab, "Once in, cycles", "15")
  expect figures(tab)[1] == "50.0 s"
    and go_to_sheet(tab).takt_verdicts()[1] == "Meets the takt time of 50.0 s"
  tab.click("After")
  enter(tab, "Takt time, s", "")
  expect go_to_sheet(tab).takt_verdicts() == ["", ""]
}

// The first three chart a cycle of 46 s, and average 46.0, 49.6 and 52.1 s. The last has no loop.
fn cells_and_averages() -> List<(Layout, Int?)> {
  [
    (small_cell(), 460), (sampled_cell(), 496), (three_jobs(8, 20, 5), 521),
    (Layout(500, 500), none),
  ]
}

test "the sheet and the editor both judge each layout by its own average" {
  set_time_limit(300s)
  cells = cells_and_averages()
  at = each(0..cells.size)
  (before, after) = (cells[at], cells[(at + 1) % cells.size])

  // The chart has no line for a takt time as far off as the last.
  takt: Int? = each(none, 459, 460, 496, 520, 36_000)
  tab = open_study(Study { title: "Any", before: before.0, after: after.0, takt })
  on_the_sheet = go_to_sheet(tab).takt_verdicts()
  for i, (screen, average) in [("Before", before.1), ("After", after.1)] {
    tab.click(screen)
    expect on_the_sheet[i] == tab.texts(css("p.takt")).join(" | ")
    match (average, takt) {
      (some(time), some(due)) =>
        expect on_the_sheet[i].starts_with(if time <= due { "Meets" } else { "Misses" })
      else => expect on_the_sheet[i] == ""
    }
  }
}
