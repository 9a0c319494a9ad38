// Why putting the legs end to end adds no stretch between them.
part of motion

proof fn is_on_some_leg(pose: Pose, legs: [Leg]) {
  require join_up(legs)
  claim legs.flat_map(leg => leg.route).last() == legs.last()?.route.last()
  claim if is_on(pose, legs.flat_map(leg => leg.route)) {
    any leg in legs { is_on(pose, leg.route) }
  }

  if legs.last() is some(last) {
    earlier = legs[..legs.size - 1]
    is_on_some_leg(pose, earlier)
  }
}
