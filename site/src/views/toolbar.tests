import test_tabs { css }
import ../helpers { add_piece, open_example, open_study, start_empty_floor, study_of }
import ../rules/fixtures { wall }
import ../rules/layout { Layout }
import ../rules/piece { Piece }

with test_tabs

test "a piece that there's no room for isn't added, and the page says what to do" {
  tab = open_example()
  start_empty_floor(tab, "2")
  for _ in 0..2 { add_piece(tab, "Grinder") }

  expect tab.count(css(".piece")) == 1
  expect tab.is_visible("There's no room for that. Move something, or make the floor larger.")
}

test "a 41st piece isn't added, and leaves nothing to undo" {
  var before = Layout(1000, 640)
  for id in 0..40 { before.put(Piece { ..wall(id * 20, 0, 10, 10), id }) }
  tab = open_study(study_of(before))
  add_piece(tab, "Rack")
  expect tab.is_visible("A floor can have up to 40 things on it.")
  expect tab.count(css(".piece")) == 40 and tab.is_disabled("Undo")
}
