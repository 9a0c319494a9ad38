// The jobs that don't come every cycle, as the editor and the sheet show them.
import test_tabs { css }
import ./helpers { attributes, enter, figures, go_to_sheet, open_study, rows, study_of, verdict }
import ./rules/example
import ./rules/fixtures {
  dressing, job_only, nearer_gauge, sampled_cell, sampling, small_cell, three_jobs, wall, with_job,
}
import ./rules/study { Study }

with test_tabs

test "output goes by the average cycle, which is shown beside the ordinary one" {
  tab = open_study(study_of(small_cell(), after: with_job(small_cell(), 2, dressing(250, 20))))
  expect tab.texts(css(".figures dt"))
    == ["Cycle", "Average cycle", "Parts an hour", "Steps a cycle"]
  expect figures(tab) == ["46.0 s", "47.3 s", "76.1", "17"]
  expect tab.texts(css(".figures .change")) == ["no change", "+1.3 s", "−2.2", "no change"]
  expect tab.texts(css(".time-bar .total b")) == ["46.0 s", "46.0 s"]
  expect rows(tab, ".jobs") == ["Dress wheel at 2 B | 20 | 71.0 s | 25.0 s"]
  tab.click("Before")
  expect figures(tab) == ["46.0 s", "78.3", "17"] and tab.count(css(".jobs")) == 0
  sheet = go_to_sheet(tab)
  expect sheet.findings() == ["No steps saved", "Output falls by 2.7%", "B still sets the pace"]
  expect sheet.measures()[5..9] == [
    "Cycle | 46.0 s | 46.0 s | no change",
    "Average cycle | 46.0 s | 47.3 s | +1.3 s",
    "Parts an hour | 78.3 | 76.1 | −2.2",
    "Parts a shift | 600 | 583 | −17",
  ]
  expect rows(tab, ".is-before").is_empty()
  expect rows(tab, ".is-after") == ["Dress wheel at 2 B | 20 | 71.0 s | 25.0 s"]
}

test "a proposal that drops the only job is compared with Before's average" {
  tab = open_study(study_of(sampled_cell(), after: small_cell()))
  expect tab.texts(css(".figures .change")) == ["no change", "−3.6 s", "+5.7", "+7"]
}

test "a shorter side trip saves steps and raises output" {
  tab = open_study(study_of(sampled_cell(), after: nearer_gauge()))
  tab.click("Before")
  expect figures(tab) == ["46.0 s", "49.6 s", "72.6", "10"]
  expect verdict(tab)
    == ["B sets the pace", "Less walking could still cut up to 2.4 s from the average cycle."]
  expect tab.texts(css(".time-bar li")) == ["Work 12.0 s", "Walk 6.0 s", "Wait 28.0 s"]
  expect tab.count(css(".footprint")) == 9
  sheet = go_to_sheet(tab)
  expect sheet.findings()
    == ["1 step saved each cycle", "Output rises by 1.2%", "B still sets the pace"]
  expect sheet.measures() == [
    "Steps a cycle | 10 | 9 | −1",
    "Length of the loop | 6.0 m | 6.0 m | no change",
    "Average loop | 7.2 m | 6.6 m | −0.6 m",
    "Hand work | 12.0 s | 12.0 s | no change",
    "Walking | 6.0 s | 6.0 s | no change",
    "Waiting | 28.0 s | 28.0 s | no change",
    "Cycle | 46.0 s | 46.0 s | no change",
    "Average cycle | 49.6 s | 49.0 s | −0.6 s",
    "Parts an hour | 72.6 | 73.5 | +0.9",
    "Parts a shift | 556 | 563 | +7",
    "Walked in a shift | 4,003.2 m | 3,715.8 m | −287.4 m",
  ]
  expect rows(tab, ".jobs")
    == ["Sample at 3 Gauge | 5 | 64.0 s | 18.0 s", "Sample at 3 Gauge | 5 | 61.0 s | 15.0 s"]
}

test "the takt time is judged by the average of every job" {
  tab = open_study(study_of(three_jobs(8, 20, 5)))
  enter(tab, "Takt time, s", "50")
  expect rows(tab, ".jobs") == [
    "Dress wheel at 1 A | 8 | 84.0 s | 10.0 s",
    "Dress wheel at 2 B | 20 | 71.0 s | 25.0 s",
    "Sample at 3 Gauge | 5 | 64.0 s | 18.0 s",
  ]
  expect figures(tab)[1] == "52.1 s"
  expect tab.texts(css(".takt.warning")) == ["Misses the takt time of 50.0 s by 2.1 s"]
}

test "jobs that come too often get no figures" {
  tab = open_study(study_of(three_jobs(2, 3, 6), after: three_jobs(2, 3, 5)))
  too_often = "The jobs come too often for each to have a cycle to itself."
  expect verdict(tab)[1] == too_often and figures(tab).is_empty()
  tab.click("Before")
  expect figures(tab)[1] == "71.3 s"
  sheet = go_to_sheet(tab)
  expect tab.is_visible(too_often) and sheet.findings().is_empty()
}

test "a side trip that's cut off gets no figures, and nor does a cell of job-only stations" {
  var before = sampled_cell()
  before.put(wall(0, 400, 1000, 20))
  tab = open_study(study_of(before))
  expect verdict(tab)[1]
    == "There's no way from B to Gauge. An aisle needs to be 60 cm wide, measured straight across or down the floor, not on a slant."
  expect figures(tab).is_empty() and tab.texts(css(".spot.blocked")) == ["2", "3"]
  for name in ["Wall", "A", "B"] { tab.press_in("{name} on the floor", "delete") }
  expect verdict(tab)[1] == "At least one station has to be visited every cycle."
  expect figures(tab).is_empty()
}

fn dressed_example() -> Study {
  study = example.begun()
  Study {
    ..study,
    before: with_job(study.before, 3, dressing(300, 10)),
    after: with_job(study.layout(:after), 3, dressing(300, 10)),
  }
}

test "dressing the example's bore grinder leaves 491 parts a shift" {
  tab = open_study(dressed_example())
  sheet = go_to_sheet(tab)
  expect rows(tab, ".jobs") == [
    "Dress wheel at 4 Bore grinder | 10 | 76.0 s | 19.0 s",
    "Dress wheel at 4 Bore grinder | 10 | 76.0 s | 22.0 s",
  ]
  expect sheet.measures().has("Average cycle | 58.9 s | 56.2 s | −2.7 s")
  expect sheet.measures().has("Parts a shift | 468 | 491 | +23")
  expect sheet.output() == "Output rises by 4.8%"
  expect sheet.changes().map(it => "{it.cut(':').0}") == ["Washer"]
}

test "a side trip is drawn in the editor and on the sheet, and other jobs draw nothing" {
  tab = open_study(
    study_of(with_job(small_cell(), 3, sampling(400, 5)), after: three_jobs(8, 20, 5))
  )
  trip = "490,200 490,600 190,200"
  expect attributes(tab, ".side-trips polyline", "points") == [trip]
  expect attributes(tab, ".side-trips polyline", "style") == ["--way-out: 400px;"]
  expect attributes(tab, ".walking-loop polyline", "points")
    == ["190,200 490,200", "490,200 190,200"]
  tab.click("Sheet")
  expect attributes(tab, ".is-after .side-trips polyline", "points") == [trip]
  expect tab.count(css(".is-before .side-trips polyline")) == 0
  expect tab.has_text(css(".averages"), "is a side trip")
}

test "the chart and the playback pass a job-only station by, and the others keep their numbers" {
  tab = open_study(study_of(with_job(small_cell(), 2, job_only(sampling(100, 5)))))
  expect tab.texts(css(".spot")) == ["1", "2", "3"]
  expect tab.texts(css(".combination li")) == ["1 A", "3 Gauge"]
  expect verdict(tab)[0] == "A sets the pace" and tab.count(css(".pace-tag")) == 1

  // The operator waits at A for 13 s, and works there for 6 s.
  tab.type("Moment in the cycle", "200")
  expect tab.texts(css(".caption")) == ["20.0 s · Walking to Gauge"]
}

test "the help gives the limits of the average" {
  tab = open_study(study_of(small_cell()))
  tab.click("How it works")
  expect tab.is_visible(
    "Each job is costed alone, so the average of several is an estimate. A job-only machine's running isn't timed."
  )
}

test "the example's sheet fits one page with its bore grinder dressed, and its gauge sampled too" {
  set_time_limit(120s)
  var study = dressed_example()
  if each(false, true) {
    study.after = with_job(study.layout(:after), 5, job_only(sampling(70, 5)))
  }

  tab = open_study(study)
  tab.click("Sheet")
  tab.set_printing(true)

  // This is A4 in pixels, less its margins of 10 mm.
  tab.resize(718, 1046)
  expect tab.bounding_box(css(".report")).height <= 1046.0
}
