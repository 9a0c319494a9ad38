import test_tabs { css }
import ../helpers {
  attributes, enter, figures, go_to_sheet, open_study, study_of, triangle_study, verdict,
}
import ../rules/fixtures { triangle, wall }
import ../rules/layout { Layout }
import ../rules/piece { Piece }
import ../rules/plan { Gait }
import ../rules/study { Study }

with test_tabs

test "the figures, the bar and the loop are those worked out by hand" {
  tab = open_study(triangle_study())
  expect figures(tab) == ["27.0 s", "133.3", "17"]
  expect tab.texts(css(".time-bar li")) == ["Work 15.0 s", "Walk 12.0 s", "Wait 0.0 s"]
  expect attributes(tab, ".walking-loop polyline", "points")
    == ["200,200 600,200", "600,200 600,500", "600,500 200,200"]
  expect tab.count(css(".footprint")) == 17

  // The first is half of a seventeenth of 12 m from the grinder's spot.
  expect attributes(tab, ".footprint", "transform")[0].starts_with("translate(235.29")

  // The ninth is halfway round, which is 2 m past the washer.
  expect attributes(tab, ".footprint", "transform")[8] == "translate(600 400) rotate(90) scale(1 1)"
  expect verdict(tab) == [
    "The operator sets the pace",
    "Cutting up to 2.0 s of walking raises output. After that, Grinder sets the pace.",
  ]
}

test "a machine that sets the pace is named, with the wait that it causes" {
  tab = open_study(Study { ..triangle_study(), gait: Gait { speed: 200 }, takt: 250 })
  expect verdict(tab)[0] == "Grinder sets the pace"
  expect tab.texts(css(".time-bar li")) == ["Work 15.0 s", "Walk 6.0 s", "Wait 4.0 s"]
  expect attributes(tab, ".bar i", "style") == ["width: 60%;", "width: 24%;", "width: 16%;"]
  expect tab.is_visible("Meets the takt time of 25.0 s")
}

test "a dead heat is reported as one" {
  tab = open_study(
    Study { ..triangle_study(), gait: Gait { speed: 120 }, takt: 249 },
    screen: "After",
  )
  expect verdict(tab)[0] == "The operator and Grinder both set the pace"
  expect tab.is_visible("Misses the takt time of 24.9 s by 0.1 s")
}

test "After is compared with Before, even when it's worse" {
  var after = triangle()
  after.put(wall(390, 0, 20, 220))
  tab = open_study(Study { ..triangle_study(), after })
  expect tab.texts(css(".figures .change")) == ["+0.2 s", "−0.9", "no change"]
  expect tab.count(css(".figures .worse")) == 2
  expect tab.texts(css(".time-bar .total b")) == ["27.0 s", "27.2 s"]
}

test "a loop that's cut shows the reason in place of any figures" {
  var after = triangle()
  after.put(wall(390, 0, 20, 700))
  tab = open_study(Study { ..triangle_study(), after })
  expect verdict(tab)[1]
    == "There's no way from Grinder to Washer. An aisle needs to be 60 cm wide, measured straight across or down the floor, not on a slant."
  expect figures(tab).is_empty() and tab.count(css(".walking-loop")) == 0
}

// The gap is between the ends of two obstacles. It's 50 cm down, and `gap` across.
fn slanted_gap(gap: Int) -> Study {
  var before = Layout(600, 600)
  before.put(Piece { ..triangle().pieces[0], x: 100, y: 40, depth: 60 })
  before.put(Piece { ..triangle().pieces[2], x: 100, y: 480, depth: 60 })
  before.put(wall(0, 200, 280, 20))
  before.put(Piece { ..wall(280 + gap, 270, 320 - gap, 20), id: 10 })
  study_of(before)
}

test "a gap of 71 cm on a slant is refused for its true reason" {
  expect verdict(open_study(slanted_gap(50), screen: "After"))[1]
    == "There's no way from Grinder to Gauge. An aisle needs to be 60 cm wide, measured straight across or down the floor, not on a slant."
}

test "a slanted gap that's 60 cm across is walked through" {
  tab = open_study(slanted_gap(60), screen: "After")
  sheet = go_to_sheet(tab)
  expect sheet.measures()[1] == "Length of the loop | 10.0 m | 10.0 m | no change"
}

test "both bars are drawn to the longer cycle" {
  tab = open_study(triangle_study(), screen: "After")
  enter(tab, "Running time at Washer", "26")
  tab.click("Before")
  enter(tab, "Running time at Washer", "46")
  expect tab.attribute(css(".time-bar:last-of-type i.work"), "style") == "width: 30%;"
}

test "the advice doesn't blame a machine that can never set the pace" {
  tab = open_study(triangle_study(), screen: "After")
  enter(tab, "Running time at Grinder", "1")
  expect verdict(tab)[1].starts_with("Every step saved raises output")
}
