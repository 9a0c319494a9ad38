import test_tabs { BrowserTab, css, wait }
import ../helpers { enter, figures, go_to_sheet, open_study, place_of, study_of, triangle_study }
import ../rules/fixtures { sampled_cell, triangle, wall }
import ../rules/piece { Piece }
import ../rules/plan { Gait }
import ../rules/study { Study }

with test_tabs

test "the best place saves the walking that its button promises" {
  tab = open_study(triangle_study(), screen: "After")
  tab.click("Select Gauge")
  wait(2s)
  expect tab.count(css(".places .pays")) > 0 and tab.count(css(".places .idles")) == 0

  // With the gauge's spot between the other two, the loop is 4 m there and 4 m back.
  best = css(".places circle:first-of-type")
  expect tab.attribute(best, "cx") == "230" and tab.attribute(best, "cy") == "290"
  tab.click("Move it to walk 4.0 s less")
  expect place_of(tab, "Gauge") == "translate(180 240)"
  expect tab.texts(css(".time-bar li.walk")) == ["Walk 12.0 s", "Walk 8.0 s"]
  expect tab.is_visible("No better place was found for it, facing this way.")
  tab.click("Undo")
  expect place_of(tab, "Gauge") == "translate(550 530)"
}

test "no place promises more output once a machine sets the pace" {
  tab = open_study(triangle_study(), screen: "After")
  tab.click("Select Gauge")
  wait(2s)
  enter(tab, "Running time at Washer", "46")
  wait(2s)
  expect tab.count(css(".places .pays")) == 0 and tab.count(css(".places .idles")) > 0
  tab.press("escape")
  expect tab.count(css(".places")) == 0
}

test "no place promises more output in a dead heat" {
  tab = open_study(Study { ..triangle_study(), gait: Gait { speed: 120 } }, screen: "After")
  tab.click("Select Gauge")
  wait(2s)
  expect tab.count(css(".places .pays")) == 0 and tab.count(css(".places .idles")) > 0
}

test "the places are tried again when the speed or the layout changes" {
  var after = triangle()
  after.remove(2)
  tab = open_study(Study { ..triangle_study(), after })
  tab.click("Select Gauge")
  wait(2s)

  // With no washer the loop is 10 m, and the gauge's spot can come within 10 cm of the grinder's.
  expect tab.is_visible("Move it to walk 9.8 s less")
  tab.click("Before")
  wait(2s)
  expect tab.is_visible("Move it to walk 4.0 s less")
  enter(tab, "Walking speed, m/s", "0.5")
  wait(2s)
  expect tab.is_visible("Move it to walk 8.0 s less")
}

test "moving an obstacle out of the way raises output as promised" {
  var before = triangle()
  before.put(wall(390, 0, 20, 220))
  tab = open_study(Study { ..triangle_study(), before }, screen: "After")
  tab.press_in("Wall on the floor", "enter")
  wait(2s)

  // The way round is 80 cm along the wall's end, and twice the diagonal of 160 by 50.
  expect tab.count(css(".places .pays")) > 0 and tab.count(css(".places .idles")) == 0
  tab.click("Move it to walk 0.2 s less")
  sheet = go_to_sheet(tab)
  expect sheet.output() == "Output rises by 0.7%"
}

fn advice_once_settled(tab: BrowserTab) -> (Int, Int, List<Text>) {
  wait(2s)
  (tab.count(css(".places .pays")), tab.count(css(".places .idles")), tab.texts(css(".advice")))
}

test "no dot is left over from before a change" {
  set_time_limit(120s)
  (name, field, entry) = each(
    ("Wall", "Floor width, m", "8"),
    ("Wall", "Floor depth, m", "6.5"),
    ("Gauge", "From its left, m", "0"),
    ("Gauge", "Running time at Gauge", "46"),
  )
  var before = triangle()
  before.put(wall(390, 0, 20, 220))
  tab = open_study(Study { ..triangle_study(), before }, screen: "After")
  tab.press_in("{name} on the floor", "enter")
  earlier = advice_once_settled(tab)
  enter(tab, field, entry)
  shown = advice_once_settled(tab)
  tab.reload()
  tab.press_in("{name} on the floor", "enter")
  expect shown == advice_once_settled(tab) and shown != earlier
}

test "moving a job-only station raises output, though it leaves the ordinary cycle alone" {
  tab = open_study(study_of(sampled_cell()), screen: "After")
  tab.click("Select Gauge")
  wait(2s)
  expect tab.count(css(".places .pays")) > 0

  // With its spot between the other two, the side trip adds nothing to the loop.
  tab.click("Move it to walk 1.2 s less")
  expect figures(tab) == ["46.0 s", "48.4 s", "74.4", "9"]

  // A job that loses nothing leaves only walking to save.
  tab.click("Undo")
  enter(tab, "Job's hand time, s", "22")
  wait(2s)
  expect tab.count(css(".places .pays")) == 0 and tab.count(css(".places .idles")) > 0
}

test "a best place that saves no walking is offered for the time that it cuts" {
  // A is as near to B as it can be, but would be better on the way back from the gauge.
  var before = sampled_cell()
  before.put(Piece { ..before.pieces[0], x: 220 })
  tab = open_study(study_of(before), screen: "After")
  tab.click("Select A")
  wait(2s)
  expect figures(tab)[1] == "49.2 s"
  tab.click("Move it to cut 0.1 s from the average cycle")
  expect figures(tab)[1] == "49.1 s"
}
