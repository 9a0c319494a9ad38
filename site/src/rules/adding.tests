test "a new piece gets an aisle if there's room, and is squeezed in if there isn't" {
  var floor = Layout(700, 240)
  for id in 0..3 { add(edit floor, id, :grinder) }
  expect floor.pieces.map(it => "{it.name} {it.x},{it.y}")
    == ["Grinder 270,60", "Grinder 2 110,60", "Grinder 3 430,60"]
  expect add(edit floor, 3, :grinder) fails Refusal.no_room

  floor = Layout(720, 240)
  for id in 0..2 { add(edit floor, id, :grinder) }
  expect floor.pieces.map(it => it.x) == [280, 60]
}
