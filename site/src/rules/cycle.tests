fn two_machines(run: Tenths) -> List<Stop> {
  [Stop { hand: 50, run: 100, walk: 30 }, Stop { hand: 70, run, walk: 40 }]
}

test "the operator sets the pace when every machine stops in time" {
  cycle = Cycle.of(two_machines(119))
  expect (cycle.time, cycle.work, cycle.walking, cycle.waiting) == (190, 120, 70, 0)
  expect cycle.pace == :operator and cycle.headroom() == 1
}

test "a slow machine sets the pace, and the operator waits there" {
  cycle = Cycle.of(two_machines(200))
  expect (cycle.time, cycle.waiting) == (270, 80)
  expect cycle.pace == :machine and cycle.slowest == 1 and cycle.headroom() == 0
  expect cycle.visits[1] == Visit { arrives: 80, starts: 160, leaves: 230, ends: 270 }
}

test "a machine that stops just as the operator returns shares the pace" {
  expect Cycle.of(two_machines(120)).pace == :both
}

// Acts out many laps from a cold start, with no formula, and returns the last of them. It takes
// many, since the wait at a machine that nearly ties with the slowest shrinks by a tenth a lap.
fn acted_out(stops: [Stop]) -> List<Visit> {
  var ready_at = List.filled(stops.size, 0), lap = List<Visit>()
  for _ in 0..60 {
    lap.clear()
    var now = 0
    for i, stop in stops {
      starts = max(now, ready_at[i])
      leaves = starts + stop.hand
      lap.push(Visit { arrives: now, starts, leaves, ends: leaves + stop.walk })
      ready_at[i] = leaves + stop.run
      now = leaves + stop.walk
    }

    for edit time in ready_at { time -= now }
  }

  lap
}

// The ranges are small so that machines often tie.
type Short = Int where 0 <= it <= 3
type Long = Int where 0 <= it <= 5

test "the timetable is the one that a real operator settles into" (
  times: List<(Short, Long, Short)>,
) {
  if times.is_empty() { return }
  stops = times.map(((hand, run, walk)) => Stop { hand, run: run * 8, walk })
  expect Cycle.of(stops).visits == acted_out(stops)
}
