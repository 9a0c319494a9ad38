// What the before-and-after sheet says about two plans.
import fields
import ./plan { Plan, hourly_output }
import ./promises { is_operator_busy, machines_needing }
import ./study { ShiftMinutes }
import ./wording { metres, seconds, signed, tenths, whole }

// A machine is the same in both plans if it has the same id, as after `Layout.matched_to`.
pub data Comparison { before: Plan, after: Plan }

// One row of the sheet's table. `gain` is positive if the change is for the better.
pub data Measure { label: Text, before: Text, after: Text, change: Text, gain: Int }
pub Measure is fields.Fields

pub fn Measure.new(
  label: Str,
  was: Int,
  now: Int,
  format: fn(Int) -> Text,
  is_more_better: Bool = false,
) -> Measure {
  change = signed(now - was, format((now - was).abs()))
  gain = if is_more_better { now - was } else { was - now }
  Measure { label, before: format(was), after: format(now), change, gain }
}

// An average has its own row only if either layout has what it takes in.
pub fn Comparison.measures(self, shift: ShiftMinutes) -> List<Measure> {
  (was, now) = (@before.average, @after.average)
  var rows: List<Measure> = [
    Measure("Steps a cycle", was.steps, now.steps, whole),
    length_measure("Length of the loop", @before.ordinary.distance, @after.ordinary.distance),
  ]
  if @before.has_side_trips() or @after.has_side_trips() {
    rows.push(length_measure("Average loop", was.distance, now.distance))
  }

  (old_cycle, new_cycle) = (@before.ordinary.cycle, @after.ordinary.cycle)
  rows.append([
    Measure("Hand work", old_cycle.work, new_cycle.work, seconds),
    Measure("Walking", old_cycle.walking, new_cycle.walking, seconds),
    Measure("Waiting", old_cycle.waiting, new_cycle.waiting, seconds),
    Measure("Cycle", old_cycle.time, new_cycle.time, seconds),
  ])
  if @before.has_jobs() or @after.has_jobs() {
    rows.push(Measure("Average cycle", was.time, now.time, seconds))
  }

  (parts_before, parts_after) = (shift * 600 / was.time, shift * 600 / now.time)
  rows + [
    Measure(
      "Parts an hour",
      hourly_output(was.time),
      hourly_output(now.time),
      tenths,
      is_more_better: true,
    ),
    Measure("Parts a shift", parts_before, parts_after, whole, is_more_better: true),
    length_measure("Walked in a shift", parts_before * was.distance, parts_after * now.distance),
  ]
}

// Lengths are rounded before they're compared, so that the change agrees with the two figures.
fn length_measure(label: Str, was: Int, now: Int) -> Measure {
  Measure(label, (was + 5) / 10 * 10, (now + 5) / 10 * 10, metres)
}

pub fn Comparison.steps_finding(self) -> Text {
  claim result.ends_with(" saved each cycle") == (@after.average.steps < @before.average.steps)
  claim result.ends_with(" added each cycle") == (@after.average.steps > @before.average.steps)

  saved = @before.average.steps - @after.average.steps
  if saved == 0 { return "No steps saved" }
  "{saved.abs().with_noun("step", "steps")} {if saved > 0 { "saved" } else { "added" }} each cycle"
}

pub fn Comparison.output_finding(self) -> Text {
  claim result.starts_with("Output rises") == (@after.average.time < @before.average.time)
  claim result.starts_with("Output falls") == (@after.average.time > @before.average.time)

  (was, now) = (@before.average, @after.average)
  if was.time != now.time {
    thousandths = ((was.time - now.time).abs() * 1000 + now.time / 2) / now.time
    percent: Text = if thousandths == 0 { "less than 0.1" } else { tenths(thousandths) }
    return "Output {if now.time < was.time { "rises" } else { "falls" }} by {percent}%"
  }

  if @after.ordinary.cycle.waiting > @before.ordinary.cycle.waiting {
    "No more output, only more waiting"
  } else {
    "Output is unchanged"
  }
}

// A machine that has dropped out of a tie leaves the others "still" setting the pace.
pub fn Comparison.pace_finding(self) -> Text {
  spec was = @before.ordinary
  spec now = @after.ordinary
  spec set_it_before = machines_needing(was, was.cycle.time)
  spec is_still = is_operator_busy(was.cycle) == is_operator_busy(now.cycle)
    and every machine in machines_needing(now, now.cycle.time) {
      any it in set_it_before { it.id == machine.id }
    }

  claim wording.names_who_sets_the_pace(result, now, if is_still { "still " } else { "now " })

  (before, after) = (@before.ordinary, @after.ordinary)
  earlier = before.pace_setters()
  is_same = before.cycle.has_no_wait() == after.cycle.has_no_wait()
    and after.pace_setters().all(machine => earlier.any(it => it.id == machine.id))
  wording.pace_headline(after, adverb: if is_same { "still " } else { "now " })
}
