// The page still works with as many pieces, jobs and seconds as its limits allow.
import test_tabs { css }
import ./helpers { go_to_sheet, open_study }
import ./rules/fixtures { with_job }
import ./rules/layout { Layout }
import ./rules/piece { Job, Piece, Tending }
import ./rules/plan { Gait }
import ./rules/study { Study }

with test_tabs

// Forty of the slowest machines on the largest floor, in an order that crosses it again and again.
fn largest_study() -> Study {
  var floor = Layout(3000, 3000)
  for id in 0..40 {
    place = id * 17 % 40
    new = Piece(id, :grinder, "Grinder {id}")
    tending = new.tending.map(it => Tending { ..it, hand: 36_000, run: 36_000 })
    floor.put(Piece {
      ..new,
      x: 100 + place % 8 * 350,
      y: 100 + place / 8 * 550,
      width: 260,
      depth: 400,
      tending,
    })
  }

  Study { title: "Largest", before: floor, gait: Gait { speed: 10, step_length: 20 } }
}

test "the largest study can be changed and compared" {
  set_time_limit(180s)
  tab = open_study(largest_study(), screen: "After")
  for _ in 0..5 { tab.press_in("Grinder 7 on the floor", "left") }
  sheet = go_to_sheet(tab)
  expect tab.count(css(".is-after polyline")) == 40
  expect sheet.changes() == ["Grinder 7: moved 0.5 m"]
}

// Every station has a job, and every other one is job only.
fn largest_with_jobs() -> Study {
  var study = largest_study()
  for id in 0..40 {
    study.before = with_job(study.before, id, Job {
      name: "W".repeat(40),
      hand: 36_000,
      run: 36_000,
      once_in: 1000 - id,
      is_job_only: id % 2 == 1,
    })
  }

  study
}

test "forty jobs are all listed, and fit a phone" {
  set_time_limit(180s)
  tab = open_study(largest_with_jobs(), screen: "After")
  tab.resize(360, 800)
  tab.press_in("Grinder 7 on the floor", "left")
  expect tab.count(css(".jobs tbody tr")) == 40 and tab.count(css(".side-trips polyline")) == 20
  expect not tab.overflows_horizontally(css("html"))
  tab.click("Sheet")
  expect tab.count(css(".jobs tbody tr")) == 80 and not tab.overflows_horizontally(css("html"))
}

// After lacks one station, and the others were entered again, so only their names pair them.
fn largest_with_one_missing() -> Study {
  study = largest_with_jobs()
  var after = Layout(3000, 3000)
  for it in study.before.pieces {
    if it.id != 7 { after.put(Piece { ..it, id: it.id + 100 }) }
  }

  Study { ..study, after }
}

test "a fortieth station can be copied to After" {
  set_time_limit(180s)
  tab = open_study(largest_with_one_missing())
  tab.click("Before")
  tab.click("Select Grinder 7")
  tab.click("Copy to After")
  sheet = go_to_sheet(tab)
  expect tab.count(css(".jobs tbody tr")) == 80 and sheet.changes().is_empty()
}

// All forty have one name and were entered again, and the last twenty have been moved.
fn largest_of_namesakes() -> Study {
  var before = Layout(3000, 3000), after = Layout(3000, 3000)
  for i, it in largest_study().before.pieces {
    named = Piece { ..it, name: "W".repeat(40) }
    before.put(named)
    after.put(Piece { ..named, id: it.id + 100, x: it.x + i / 20 * 10 })
  }

  Study { ..largest_study(), before, after }
}

test "forty pieces with one name are paired as far as they can be" {
  set_time_limit(180s)
  tab = open_study(largest_of_namesakes())
  expect tab.count(css(".old-place")) == 20
  sheet = go_to_sheet(tab)
  lines = sheet.changes()
  expect lines.size == 40 and lines.count(it => it.ends_with(": added")) == 20
  expect lines.count(it => it.ends_with(": removed")) == 20
}
