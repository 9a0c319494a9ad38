import ./fixtures { triangle }

test "After follows Before until it's changed" {
  var study = Study.empty()
  study.set_layout(:after, study.layout(:after))
  study.set_layout(:before, triangle())
  expect study.layout(:after) == triangle()
  study.set_layout(:after, Layout(300, 300))
  study.set_layout(:before, Layout(400, 400))
  expect study.layout(:after) == Layout(300, 300)
}
