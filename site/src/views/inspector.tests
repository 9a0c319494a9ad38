import json
import random
import test_tabs { BrowserTab, css }
import ../helpers {
  enter, figures, go_to_sheet, open_example, open_study, place_of, reset_to_before, saved_text,
  study_of, tab_to, triangle_study, verdict,
}
import ../rules/fixtures { triangle, wall }
import ../rules/layout { Layout }
import ../rules/piece { Piece }
import ../rules/random_cells { any_cell }
import ../rules/study { Study }

with test_tabs

// The width and depth that a piece is drawn with.
fn size_of(tab: BrowserTab, name: Str) -> (Int?, Int?) {
  body = css("[aria-label='{name} on the floor'] .body")
  (tab.attribute(body, "width")?.to_int(), tab.attribute(body, "height")?.to_int())
}

test "a standing spot is set by its side and distance, and turns with its machine" {
  tab = open_study(triangle_study(), screen: "After")
  spot = css(".spot", text: "3")
  tab.click("Select Gauge")
  tab.type("Operator stands", "To the left")
  enter(tab, "From its top, m", "0.2")
  expect tab.attribute(spot, "transform") == "translate(520 550)"
  tab.click("Turn")
  expect tab.attribute(spot, "transform") == "translate(630 500)"
}

test "a machine that's enlarged or moved is kept on the floor, and off its neighbors" {
  tab = open_study(triangle_study(), screen: "After")
  tab.click("Select Gauge")
  enter(tab, "Depth, m", "2")
  expect tab.is_visible("Gauge would be off the floor.")
  expect place_of(tab, "Gauge") == "translate(550 530)"
  enter(tab, "Top edge, m", "9")
  expect place_of(tab, "Gauge") == "translate(550 600)"
  tab.click("Select Grinder")
  enter(tab, "Width, m", "5")
  expect tab.is_visible("Grinder would overlap Washer.") and tab.value("Width, m") == "1.00"
  reset_to_before(tab)
  expect place_of(tab, "Gauge") == "translate(550 530)"
}

test "a spot with no room to stand is marked" {
  tab = open_study(triangle_study(), screen: "After")
  enter(tab, "Floor depth, m", "6.8")
  tab.click("Select Gauge")
  tab.type("Operator stands", "Below")
  expect verdict(tab)[1].starts_with("There's no room to stand at Gauge.")
  expect tab.texts(css(".spot.blocked")) == ["3"]
}

test "a half typed name goes to its own machine when another is pressed, and a blank one is refused" {
  tab = open_study(triangle_study(), screen: "After")
  tab.click("Select Gauge")
  tab.type("Name", "Air gauge")
  if each(true, false) { tab.tap("Washer on the floor") } else { tab.click("Washer on the floor") }
  enter(tab, "Name", "  ")
  expect tab.texts(css(".station .name")) == ["1 Grinder", "2 Washer", "3 Air gauge"]
}

test "an obstacle can be resized with only the keyboard" {
  tab = open_example()
  tab.press_in("Pillar on the floor", "enter")
  expect tab_to(tab, "Width, m")
  expect tab.value("Name") == "Pillar"
}

test "a machine can be taken past a wall with only the keyboard" {
  var before = triangle()
  before.put(wall(0, 400, 1000, 20))
  tab = open_study(Study { ..triangle_study(), before }, screen: "After")
  tab.press_in("Gauge on the floor", "enter")
  expect tab_to(tab, "Top edge, m")
  enter(tab, "Top edge, m", "2.8")
  expect place_of(tab, "Gauge") == "translate(550 280)"
}

test "a piece goes to any place that's typed, whatever is between, unless that's taken" (
  seed: u32,
) {
  set_time_limit(300s)
  var rng = random.new(seed)
  before = any_cell(edit rng)
  moving = before.pieces[rng.below(before.pieces.size)]
  (x, y) = (rng.below(before.width - moving.width + 1), rng.below(before.depth - moving.depth + 1))
  (field, typed, wanted) = if rng.below(2) == 0 {
    ("Left edge, m", x, Piece { ..moving, x })
  } else {
    ("Top edge, m", y, Piece { ..moving, y })
  }

  tab = open_study(study_of(before), screen: "After")
  tab.press_in("{moving.name} on the floor", "enter")
  enter(tab, field, "{typed / 100}.{(typed % 100).zero_pad(2)}")
  is_free =
    before.pieces.all(it => it.id == moving.id or it.footprint().is_apart_from(wanted.footprint()))
  landed = if is_free { wanted } else { moving }
  expect place_of(tab, moving.name) == "translate({landed.x} {landed.y})"
}

test "a mistyped size is refused, and doesn't move its piece from the wall" {
  set_time_limit(120s)
  tab = open_example(screen: "Before")
  tab.click("Select Washer")
  enter(tab, "Width, m", each("2.1", "1.51"))
  expect tab.is_visible("Washer would be off the floor.") and tab.is_disabled("Undo")
  expect (tab.value("Width, m"), tab.value("Left edge, m")) == ("1.20", "8.50")
  enter(tab, "Width, m", "1.2")
  expect go_to_sheet(tab).output() == "Output rises by 5.6%"
}

test "a size that just reaches the wall is taken" {
  set_time_limit(120s)
  tab = open_example(screen: "Before")
  tab.click("Select Washer")
  enter(tab, "Width, m", "1.5")
  expect size_of(tab, "Washer") == (150, 160) and tab.value("Left edge, m") == "8.50"
  tab.click("Select Finished rings")
  enter(tab, "Depth, m", "1.1")
  expect tab.is_visible("Finished rings would be off the floor.")
  expect size_of(tab, "Finished rings") == (120, 80)
  enter(tab, "Depth, m", "1")
  expect size_of(tab, "Finished rings") == (120, 100) and tab.value("Top edge, m") == "5.40"
}

test "a turn that slides a piece back from the wall says so, and is one step to undo" {
  set_time_limit(120s)
  tab = open_example()
  tab.click("Select Washer")
  tab.click("Turn")
  expect size_of(tab, "Washer") == (160, 120) and not tab.screen().contains("slid")
  tab.click("Before")
  tab.click("Turn")
  expect (tab.value("Width, m"), tab.value("Left edge, m")) == ("1.60", "8.40")
  expect tab.is_visible("Washer slid 10 cm to stay on the floor.")
  tab.click("Undo")
  expect (tab.value("Width, m"), tab.value("Left edge, m")) == ("1.20", "8.50")
}

// The floor is small, so that most changes of size meet a wall or the post in its corner.
fn any_crowded_floor(edit rng: random.Rng) -> Layout {
  var floor = Layout(300, 200)
  floor.put(Piece { ..wall(280, 180, 20, 20), id: 1, name: "Post" })
  (width, depth) = (10 + rng.below(200), 10 + rng.below(190))
  floor.put(wall(rng.below(281 - width), rng.below(201 - depth), width, depth))
  floor
}

fn saved_wall(tab: BrowserTab) -> Piece {
  study = json.decode<Study>(saved_text(tab) else panic("it was stored"))
  study.layout(:after).find(9) else panic("nothing was removed")
}

test "a typed size is taken where the piece stands, or refused with the reason" (seed: u32) {
  set_time_limit(120s)
  var rng = random.new(seed)
  before = any_crowded_floor(edit rng)
  (post, was) = (before.pieces[0], before.pieces[1])
  typed = 10 + rng.below(250)
  (field, wanted) = if rng.below(2) == 0 {
    ("Width, m", Piece { ..was, width: typed })
  } else {
    ("Depth, m", Piece { ..was, depth: typed })
  }

  tab = open_study(study_of(before), screen: "After")
  tab.press_in("Wall on the floor", "enter")
  enter(tab, field, "{typed / 100}.{(typed % 100).zero_pad(2)}")
  is_off = wanted.x + wanted.width > 300 or wanted.y + wanted.depth > 200
  is_blocked = not is_off and not wanted.footprint().is_apart_from(post.footprint())
  expect saved_wall(tab) == if is_off or is_blocked { was } else { wanted }
  expect tab.is_visible("Wall would be off the floor.") == is_off
  expect tab.is_visible("Wall would overlap Post.") == is_blocked
}

test "the page says how far a turn has slid a piece, just when it has" (seed: u32) {
  set_time_limit(120s)
  var rng = random.new(seed)
  before = any_crowded_floor(edit rng)
  tab = open_study(study_of(before), screen: "After")
  tab.press_in("Wall on the floor", "enter")
  if rng.below(2) == 0 { tab.click("Turn") } else { tab.press("r") }
  (was, now) = (before.pieces[1], saved_wall(tab))
  slid = (now.x - was.x).abs() + (now.y - was.y).abs()
  expect tab.screen().contains("slid") == (slid > 0)
  expect tab.is_visible("Wall slid {slid} cm to stay on the floor.") == (slid > 0)
}

test "a turn that's refused says why, and nothing about a slide" {
  tab = open_example(screen: "Before")
  tab.press_in("Tool cabinet on the floor", "right")
  tab.click("Turn")
  expect tab.is_visible("Tool cabinet would overlap Bore grinder.")
  expect not tab.screen().contains("slid")
  expect (tab.value("Width, m"), tab.value("Left edge, m")) == ("0.80", "3.20")
  tab.click("Undo")
  expect tab.is_disabled("Undo")
}

test "an operator who changes sides stands at the middle of the new one" {
  tab = open_example(screen: "Before")
  tab.click("Select Gauge")
  tab.type("Operator stands", "To the right")
  expect tab.value("From its top, m") == "0.40" and figures(tab)[0] == "58.2 s"
  sheet = go_to_sheet(tab)
  expect sheet.changes().has("Gauge: new standing spot")
    and sheet.output() == "Output rises by 7.8%"
}
