fn rack(id: Int, x: Int) -> Piece { Piece { ..Piece(id, :rack, "Rack {id}"), x } }

fn three_racks() -> Layout {
  var layout = Layout(500, 300)
  for id in 1..=3 { layout.put(rack(id, id * 100)) }
  layout
}

test "pieces may touch, but not overlap or leave the floor" {
  var layout = three_racks()
  expect layout.put(rack(1, 110)) fails Refusal.overlaps("Rack 1", "Rack 2")
  expect layout.put(rack(3, 410)) fails Refusal.off_the_floor("Rack 3")
  layout.put(rack(3, 400))
  expect layout.pieces.map(it => it.x) == [100, 200, 400]
}

test "the floor can't shrink from under a piece" {
  var layout = three_racks()
  expect layout.resize(390, 300) fails Refusal.off_the_floor("Rack 3")
  layout.resize(400, 200)
  expect (layout.width, layout.depth) == (400, 200)
}

test "pieces are reordered and removed by their ids" {
  var layout = three_racks()
  layout.reorder(3, 1)
  expect layout.pieces.map(it => it.id) == [3, 1, 2]
  layout.reorder(1, none)
  layout.remove(3)
  expect layout.pieces.map(it => it.id) == [2, 1]
}

test "a piece that's put before itself stays where it is" {
  var layout = three_racks()
  layout.reorder(2, 2)
  expect layout == three_racks()
}

test "a turn slides a piece back from the wall, and one that's refused changes nothing" {
  var layout = three_racks()
  expect layout.turn(rack(1, 100)) == 0
  layout.put(Piece { ..rack(3, 300), y: 230 })
  expect layout.turn(layout.pieces[2]) == 30 and layout.pieces[2].y == 200
  layout.put(Piece { ..rack(1, 200), y: 60 })
  unturned = copy layout
  expect layout.turn(rack(2, 200)) fails Refusal.overlaps("Rack 2", "Rack 1")
  expect layout == unturned
}

test "a full floor takes no more pieces" {
  var layout = Layout(3000, 300)
  for id in 0..40 { layout.put(Piece { ..rack(id, id * 50), width: 50 }) }
  expect layout.put(rack(40, 2500)) fails Refusal.too_many
}
