import ./plan { Gait, Plan }

test "the example starts at the operator's pace, and ends at the bore grinder's" {
  expect Plan.of(begun().before, Gait {}).ordinary.cycle.pace == :operator
  expect Plan.of(begun().layout(:after), Gait {}).ordinary.cycle.pace == :operator
  cycle = Plan.of(finished().layout(:after), Gait {}).ordinary.cycle
  expect cycle.pace == :machine and cycle.slowest == 3
}
