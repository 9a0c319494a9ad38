import test_tabs { css }
import ./helpers { go_to_sheet, open_example, open_study }
import ./rules/example
import ./rules/fixtures { with_job }
import ./rules/layout { Layout }
import ./rules/piece { Job, Piece, Tending }
import ./rules/plan { Gait }
import ./rules/study { Study }

with test_tabs

test "the page opens with the example cell and its loop" {
  tab = open_example()
  expect tab.count(css(".piece")) == 10
  expect tab.texts(css(".spot")) == ["1", "2", "3", "4", "5", "6", "7"]
  expect tab.count(css(".walking-loop polyline")) == 7
}

test "the editor and the sheet fit a phone and a tablet" {
  tab = open_example()
  for width in [360, 768, 1024] {
    tab.resize(width, 800)
    for screen in ["Sheet", "After"] {
      tab.click(screen)
      expect not tab.overflows_horizontally(css("html"))
    }
  }
}

test "the keys in the help work on the floor, and not in a field" {
  tab = open_example()
  tab.click("How it works")
  expect tab.is_visible("Move 10 cm left")
  tab.click("Close")
  tab.press_in("Gauge on the floor", "r")
  expect tab.value("Width, m") == "0.80"
  tab.press_in("Name", "delete")
  expect tab.count(css(".piece")) == 10
  tab.press_in("Gauge on the floor", "delete")
  expect tab.count(css(".piece")) == 9
  tab.press_in("Washer on the floor", "control+z")
  expect tab.count(css(".piece")) == 10
  tab.press_in("Washer on the floor", "control+shift+z")
  expect tab.count(css(".piece")) == 9
}

test "nothing that's clicked or typed breaks the page" {
  set_time_limit(180s)
  open_example().run_random_steps(150)
}

// Forty of the slowest machines on the largest floor, in an order that crosses it again and again.
fn largest_study() -> Study {
  var floor = Layout(3000, 3000)
  for id in 0..40 {
    place = id * 17 % 40
    new = Piece(id, :grinder, "Grinder {id}")
    tending = new.tending.map(it => Tending { ..it, hand: 36_000, run: 36_000 })
    floor.put(Piece {
      ..new,
      x: 100 + place % 8 * 350,
      y: 100 + place / 8 * 550,
      width: 260,
      depth: 400,
      tending,
    })
  }

  Study { title: "Largest", before: floor, gait: Gait { speed: 10, step_length: 20 } }
}

test "the largest study can be changed and compared" {
  set_time_limit(180s)
  tab = open_study(largest_study(), screen: "After")
  for _ in 0..5 { tab.press_in("Grinder 7 on the floor", "left") }
  sheet = go_to_sheet(tab)
  expect tab.count(css(".is-after polyline")) == 40
  expect sheet.changes() == ["Grinder 7: moved 0.5 m"]
}

// Every station has a job, and every other one is job only.
fn largest_with_jobs() -> Study {
  var study = largest_study()
  for id in 0..40 {
    study.before = with_job(study.before, id, Job {
      name: "W".repeat(40),
      hand: 36_000,
      run: 36_000,
      once_in: 1000 - id,
      is_job_only: id % 2 == 1,
    })
  }

  study
}

test "forty jobs are all listed, and fit a phone" {
  set_time_limit(180s)
  tab = open_study(largest_with_jobs(), screen: "After")
  tab.resize(360, 800)
  tab.press_in("Grinder 7 on the floor", "left")
  expect tab.count(css(".jobs tbody tr")) == 40 and tab.count(css(".side-trips polyline")) == 20
  expect not tab.overflows_horizontally(css("html"))
  tab.click("Sheet")
  expect tab.count(css(".jobs tbody tr")) == 80 and not tab.overflows_horizontally(css("html"))
}

// After lacks one station, and the others were entered again, so only their names pair them.
fn largest_with_one_missing() -> Study {
  study = largest_with_jobs()
  var after = Layout(3000, 3000)
  for it in study.before.pieces {
    if it.id != 7 { after.put(Piece { ..it, id: it.id + 100 }) }
  }

  Study { ..study, after }
}

test "a fortieth station can be copied to After" {
  set_time_limit(180s)
  tab = open_study(largest_with_one_missing())
  tab.click("Before")
  tab.click("Select Grinder 7")
  tab.click("Copy to After")
  sheet = go_to_sheet(tab)
  expect tab.count(css(".jobs tbody tr")) == 80 and sheet.changes().is_empty()
}

// All forty have one name and were entered again, and the last twenty have been moved.
fn largest_of_namesakes() -> Study {
  var before = Layout(3000, 3000), after = Layout(3000, 3000)
  for i, it in largest_study().before.pieces {
    named = Piece { ..it, name: "W".repeat(40) }
    before.put(named)
    after.put(Piece { ..named, id: it.id + 100, x: it.x + i / 20 * 10 })
  }

  Study { ..largest_study(), before, after }
}

test "forty pieces with one name are paired as far as they can be" {
  set_time_limit(180s)
  tab = open_study(largest_of_namesakes())
  expect tab.count(css(".old-place")) == 20
  sheet = go_to_sheet(tab)
  lines = sheet.changes()
  expect lines.size == 40 and lines.count(it => it.ends_with(": added")) == 20
  expect lines.count(it => it.ends_with(": removed")) == 20
}

test "whatever is selected stays so while Tab goes round the whole page" {
  set_time_limit(300s)
  tab = open_example()
  name = example.begun().before.pieces[each(0..10)].name
  key = each("tab", "shift+tab")
  tab.press_in("{name} on the floor", "enter")
  for _ in 0..80 {
    tab.press(key)
    expect tab.value("Name") == name
    if tab.is_focused("{name} on the floor") { return }
  }

  panic("the focus never came back round")
}

test "every tooltip is on something that Tab stops at" {
  tab = open_example()
  tab.click("Select Gauge")
  tab.click(each("Before", "After", "Sheet"))
  tips = tab.count(css("[data-tip]"))
  expect tips > 0 and tips == tab.count(css(`[data-tip]:is(button, input, select, [tabindex="0"])`))
}
