// Turns the times at each station into the cycle that repeats once the cell has settled down.
// Times are whole tenths of a second, so the figures that are shown add up with no rounding.

pub type Tenths = Int where it >= 0

// The operator works at a station for `hand`, and then takes `walk` to reach the next one. The
// machine runs by itself for `run`, from when the operator lets go.
pub data Stop { hand: Tenths, run: Tenths, walk: Tenths }

// The operator waits from `arrives` until `starts`, works until `leaves`, and walks until `ends`.
pub data Visit { arrives: Int, starts: Int, leaves: Int, ends: Int }

// With `both`, the slowest machine stops just as the operator returns.
pub type Pace = operator | machine | both

// `slowest` is the place in the order of the machine that needs longest, which is `machine_limit`.
pub data Cycle {
  time: Int,
  work: Int,
  walking: Int,
  waiting: Int,
  pace: Pace,
  slowest: Size,
  machine_limit: Int,
  visits: List<Visit>,
}

// The least time between two parts from this station.
fn Stop.turnaround(self) -> Int { @hand + @run }

spec fn outlasts_every_machine(cycle: Cycle, stops: [Stop]) -> Bool {
  every stop in stops { cycle.time >= stop.hand + stop.run }
}

spec fn adds_up(cycle: Cycle, stops: [Stop]) -> Bool {
  cycle.work == stops.sum(stop => stop.hand)
    and cycle.walking == stops.sum(stop => stop.walk)
    and cycle.waiting >= 0
    and cycle.work + cycle.walking + cycle.waiting == cycle.time
}

// The visits follow each other in order with no gap, and each takes as long as its stop says.
spec fn are_in_order(visits: [Visit], stops: [Stop]) -> Bool {
  visits.size == stops.size and every i in 0..visits.size {
    visits[i].arrives == (if i == 0 { 0 } else { visits[i - 1].ends })
      and visits[i].starts >= visits[i].arrives
      and visits[i].leaves == visits[i].starts + stops[i].hand
      and visits[i].ends == visits[i].leaves + stops[i].walk
  }
}

pub spec fn waits_only_at(visits: [Visit], place: Int, waiting: Int) -> Bool {
  every i, visit in visits {
    visit.starts - visit.arrives == if i == place { waiting } else { 0 }
  }
}

pub fn Cycle.of(stops: [Stop]) -> Cycle {
  require not stops.is_empty()
  claim outlasts_every_machine(result, stops)
  claim adds_up(result, stops)
  claim are_in_order(result.visits, stops)
  claim result.visits[stops.size - 1].ends == result.time

  // The cycle is never padded, and nobody is blamed for a pace that they don't set.
  claim result.slowest < stops.size
  claim result.machine_limit == stops[result.slowest].hand + stops[result.slowest].run
  claim match result.pace {
    :operator => result.waiting == 0 and every stop in stops { stop.hand + stop.run < result.time }
    :machine => result.waiting > 0 and result.time == result.machine_limit
    :both => result.waiting == 0 and result.time == result.machine_limit
  }

  claim every stop in stops { stop.hand + stop.run <= result.machine_limit }
  claim every i in 0..result.slowest { stops[i].hand + stops[i].run < result.machine_limit }
  claim waits_only_at(result.visits, result.slowest, result.waiting)
  claim result.time == result.time_with(result.walking)

  work = stops.sum(stop => stop.hand)
  walking = stops.sum(stop => stop.walk)
  slowest = slowest_of(stops)
  machine_limit = stops[slowest].turnaround()
  lag = machine_limit - (work + walking)
  waiting = max(lag, 0)
  pace: Pace = if lag < 0 { :operator } else if lag > 0 { :machine } else { :both }
  visits = timetable(stops, slowest, waiting)
  time = work + walking + waiting
  Cycle { time, work, walking, waiting, pace, slowest, machine_limit, visits }
}

// The operator then sets the pace, alone or with some machines.
pub fn Cycle.has_no_wait(self) -> Bool { @work + @walking == @time }

// What the cycle would be if the same machines were laid out with this much walking.
pub fn Cycle.time_with(self, walking: Int) -> Int { max(@work + walking, @machine_limit) }

// How much walking can be cut before cutting more stops shortening the cycle.
pub fn Cycle.headroom(self) -> Int {
  claim if @time == max(@work + @walking, @machine_limit) {
    every cut in 0..=@walking {
      @time - max(@work + @walking - cut, @machine_limit) == min(cut, result)
    }
  }

  @time - @time_with(0)
}

// Of machines that tie, the first is the one that keeps the operator waiting.
fn slowest_of(stops: [Stop]) -> Size {
  require not stops.is_empty()
  claim result < stops.size
  claim every stop in stops { stop.turnaround() <= stops[result].turnaround() }
  claim every i in 0..result { stops[i].turnaround() < stops[result].turnaround() }

  var slowest: Size = 0
  for i, stop in stops {
    if stop.turnaround() > stops[slowest].turnaround() { slowest = i }
  }

  slowest
}

// Every other machine has stopped by the time it's reached, so all the waiting is at the slowest.
fn timetable(stops: [Stop], slowest: Size, waiting: Tenths) -> List<Visit> {
  require slowest < stops.size
  claim are_in_order(result, stops)
  claim waits_only_at(result, slowest, waiting)
  claim result[stops.size - 1].ends
    == stops.sum(stop => stop.hand) + stops.sum(stop => stop.walk) + waiting

  var visits = List<Visit>(), now = 0
  for i, stop in stops {
    invariant now
      == stops[..i].sum(it => it.hand)
        + stops[..i].sum(it => it.walk)
        + (if i > slowest { waiting } else { 0 })

    starts = if i == slowest { now + waiting } else { now }
    leaves = starts + stop.hand
    visits.push(Visit { arrives: now, starts, leaves, ends: leaves + stop.walk })
    now = leaves + stop.walk
  }

  visits
}
