fn ones_over(bottoms: [Int]) -> List<Fraction> {
  bottoms.map(bottom => Fraction { top: 1, bottom })
}

test "a total of just 1 doesn't exceed it, and one that's barely more does" {
  expect not exceed_one([])
  expect not exceed_one(ones_over([2, 3, 6]))
  expect exceed_one(ones_over([2, 3, 5]))

  // In floating point, these come to more than 1.
  expect not exceed_one(ones_over(List.filled(9, 9)))
  expect not exceed_one(ones_over(List.filled(40, 40)))
  expect exceed_one(ones_over(List.filled(39, 40) + [39]))
}

test "only the total is rounded, and a half goes up" {
  expect rounded_total([]) == 0
  expect rounded_total(ones_over([3, 7])) == 0
  expect rounded_total(ones_over([3, 6])) == 1
  expect rounded_total(ones_over([2, 2])) == 1
  expect rounded_total([Fraction { top: -1, bottom: 2 }]) == 0
}

test "a half is found exactly among forty large denominators" {
  // Each of the nineteen pairs adds up to 1.
  pairs = List.filled_by(38, i => {
    bottom = 997 - i % 19
    Fraction { top: if i < 19 { 1 } else { bottom - 1 }, bottom }
  })

  almost = Fraction { top: 499, bottom: 1000 }
  expect rounded_total(pairs + [almost]) == 19
  expect rounded_total(pairs + [almost] + ones_over([1000])) == 20
}
