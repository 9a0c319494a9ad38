const grinder = Piece { ..Piece(1, :grinder, "Grinder"), x: 100, y: 200 }

test "the operator stands an arm's length from the nearest side" {
  expect grinder.spot(grinder.stand_nearest(Point { x: 143, y: 0 })) == Point { x: 140, y: 170 }
  expect grinder.spot(grinder.stand_nearest(Point { x: 250, y: 256 })) == Point { x: 290, y: 260 }
}

test "a turn takes the stand round with the machine" {
  turned = grinder.with_stand(Stand { side: :east, along: 20 }).turned()
  expect (turned.width, turned.depth) == (120, 160)
  expect turned.tending?.stand == Stand { side: :south, along: 100 }
}

test "four turns change nothing" {
  piece = grinder.with_stand(Stand { side: Side.all[each(0..4)], along: 30 })
  expect piece.turned().turned().turned().turned() == piece
}
