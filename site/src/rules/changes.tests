import ./fixtures { triangle, wall }

test "each kind of change is listed" {
  var after = triangle()
  expect between(triangle(), after).is_empty()
  (grinder, washer) = (after.pieces[0], after.pieces[1])
  after.put(Piece { ..grinder, x: 180, y: 110, name: "Honer" })
  after.put(Piece {
    ..washer,
    width: 120,
    job: washer.job.map(job => Job { ..job, hand: 30, run: 95 }),
  })

  after.put(wall(0, 0, 20, 20))
  after.remove(3)
  after.reorder(2, 1)
  after.resize(900, 700)
  expect between(triangle(), after) == [
    "Washer: resized, hand time 4.0 s → 3.0 s, running time 10.0 s → 9.5 s",
    "Honer: was called Grinder, moved 0.5 m",
    "Wall: added",
    "Gauge: removed",
    "New order: Washer → Honer",
    "The floor is now 9.0 m by 7.0 m",
  ]
}
