import ./fixtures { triangle, with_times }
import ./plan { Gait }

test metres {
  1204 => "12.0 m"
  1205 => "12.1 m"
}

test "the advice names every machine that ties, in a dead heat too" {
  // Each needs the 27 s that the operator does.
  floor = with_times(with_times(with_times(triangle(), 1, 50, 220), 2, 40, 230), 3, 60, 210)
  expect pace_headline(Plan.of(floor, Gait {}))
    == "The operator, Grinder, Washer and Gauge set the pace"
  expect pace_advice(Plan.of(floor, Gait {}))
    == "Grinder stops just as the operator returns. Any less walking would turn into waiting. The same goes for Washer and Gauge."
}

test "an operator who doesn't walk isn't told to walk less" {
  var floor = with_times(triangle(), 1, 50, 0)
  floor.remove(2)
  floor.remove(3)
  expect pace_advice(Plan.of(floor, Gait {})).starts_with("There's no walking left to cut.")
}
