import test_tabs { css }
import ../helpers {
  add_piece, enter, open_example, open_study, place_of, reset_to_before, showing, start_empty_floor,
  study_of, verdict,
}
import ../rules/fixtures { closer_twins, twins, wall }
import ../rules/layout { Layout }
import ../rules/piece { Piece }
import ../rules/study { Study }

with test_tabs

test "a piece that there's no room for isn't added, and the page says what to do" {
  tab = open_example()
  start_empty_floor(tab, "2")
  for _ in 0..2 { add_piece(tab, "Grinder") }

  expect tab.count(css(".piece")) == 1
  expect tab.is_visible("There's no room for that. Move something, or make the floor larger.")
}

test "a 41st piece isn't added, and leaves nothing to undo" {
  var before = Layout(1000, 640)
  for id in 0..40 { before.put(Piece { ..wall(id * 20, 0, 10, 10), id }) }
  tab = open_study(study_of(before))
  add_piece(tab, "Rack")
  expect tab.is_visible("A floor can have up to 40 things on it.")
  expect tab.count(css(".piece")) == 40 and tab.is_disabled("Undo")
}

test "Reset to Before asks first, and can be undone" {
  tab = open_study(study_of(twins(), after: closer_twins()))
  tab.click("Reset to Before")
  expect place_of(tab, "B") == "translate(300 40)"
  tab.click("Cancel")
  expect place_of(tab, "B") == "translate(300 40)" and tab.is_disabled("Undo")
  tab.reload()
  expect place_of(tab, "B") == "translate(300 40)"
  reset_to_before(tab)
  expect place_of(tab, "B") == "translate(400 40)" and showing(tab) == "After"
  tab.click("Undo")
  expect place_of(tab, "B") == "translate(300 40)"
}

test "a cell is built up from an empty floor" {
  tab = open_study(Study.empty())
  expect verdict(tab)[1] == "Add a grinder, a washer or a gauge to start the loop."
  for kind in ["Grinder", "Grinder", "Obstacle", "Washer"] { add_piece(tab, kind) }

  enter(tab, "Name", "洗浄機")
  expect tab.texts(css(".station .name")) == ["1 Grinder", "2 Grinder 2", "3 洗浄機"]
  expect tab.texts(css(".time-bar li"))[0] == "Work 16.0 s"
  tab.click("Remove")
  tab.click("After")
  expect tab.count(css(".piece")) == 3
}
