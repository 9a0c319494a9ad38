// The round numbers to mark along an axis that runs from 0 to `end`, with at most `most` gaps.
pub fn ticks(end: Int, most: Int) -> List<Int> {
  var power = 1
  loop {
    for step in [power, power * 2, power * 5] {
      if end <= step * most { return List.filled_by(end / step + 1, i => i * step) }
    }

    power *= 10
  }
}

// The time that a chart covers. A takt time that's far off is left out, as it would squash the
// rest.
pub fn time_span(longest_cycle: Int, takt: Int?) -> Int {
  if takt is some(time) and longest_cycle < time <= 2 * longest_cycle {
    time
  } else {
    longest_cycle
  }
}

expect ticks(570, 8) == [0, 100, 200, 300, 400, 500]
expect ticks(1, 8) == [0, 1]
expect time_span(270, 300) == 300 and time_span(270, 9000) == 270 and time_span(270, 100) == 270
