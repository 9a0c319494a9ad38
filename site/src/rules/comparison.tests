import ./fixtures { triangle }
import ./plan { Gait, Speed }

// The steps get longer with the speed, so a faster operator takes fewer.
fn findings(was: Speed, now: Speed) -> List<Text> {
  before = Plan.of(triangle(), Gait { speed: was, step_length: was / 2 })
  after = Plan.of(triangle(), Gait { speed: now, step_length: now / 2 })
  compared = Comparison { before, after }
  [compared.steps_finding(), compared.output_finding(), compared.pace_finding()]
}

test "the findings tell steps that raise output from steps that don't" {
  expect findings(50, 100)
    == ["24 steps saved each cycle", "Output rises by 44.4%", "The operator still sets the pace"]
  expect findings(200, 300) == [
    "4 steps saved each cycle",
    "No more output, only more waiting",
    "Grinder still sets the pace",
  ]
  expect findings(200, 100)
    == ["12 steps added each cycle", "Output falls by 7.4%", "The operator now sets the pace"]
  expect findings(120, 120)
    == ["No steps saved", "Output is unchanged", "The operator and Grinder still both set the pace"]
}

expect length_measure("Loop", 1204, 916).change == "−2.8 m"
