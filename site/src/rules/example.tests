import ./plan { Gait, Plan }

test "the example starts at the operator's pace, and ends at the bore grinder's" {
  expect Plan.of(begun().before, Gait {}).cycle.pace == :operator
  expect Plan.of(begun().layout(:after), Gait {}).cycle.pace == :operator
  cycle = Plan.of(finished().layout(:after), Gait {}).cycle
  expect cycle.pace == :machine and cycle.slowest == 3
}
