import random
import ./fixtures { triangle, with_times }
import ./layout { Layout }
import ./plan { Gait, Speed, stations_of }
import ./random_cells { any_cell, any_gait, any_proposal }
import ./wording { pace_advice, pace_headline }

// The steps get longer with the speed, so a faster operator takes fewer.
fn findings(was: Speed, now: Speed) -> List<Text> {
  before = Plan.of(triangle(), Gait { speed: was, step_length: was / 2 })
  after = Plan.of(triangle(), Gait { speed: now, step_length: now / 2 })
  compared = Comparison { before, after }
  [compared.steps_finding(), compared.output_finding(), compared.pace_finding()]
}

test "the findings tell steps that raise output from steps that don't" {
  expect findings(50, 100)
    == ["24 steps saved each cycle", "Output rises by 44.4%", "The operator still sets the pace"]
  expect findings(200, 300) == [
    "4 steps saved each cycle",
    "No more output, only more waiting",
    "Grinder still sets the pace",
  ]
  expect findings(200, 100)
    == ["12 steps added each cycle", "Output falls by 7.4%", "The operator now sets the pace"]
  expect findings(120, 120)
    == ["No steps saved", "Output is unchanged", "The operator and Grinder still both set the pace"]
}

expect length_measure("Loop", 1204, 916).change == "−2.8 m"

fn compare(before: Layout, after: Layout, gait: Gait = Gait {}) -> Comparison {
  Comparison { before: Plan.of(before, gait), after: Plan.of(after, gait) }
}

test "a machine that tied for the pace still sets it, and one that overtakes now does" {
  // The grinder and the washer both need 40 s.
  tied = with_times(with_times(triangle(), 1, 50, 350), 2, 40, 360)
  var reordered = copy tied
  reordered.reorder(2, 1)
  quicker_grinder = with_times(tied, 1, 50, 300)
  expect compare(tied, reordered).pace_finding() == "Washer and Grinder still set the pace"
  expect compare(tied, quicker_grinder).pace_finding() == "Washer still sets the pace"
  expect compare(tied, with_times(tied, 3, 60, 400)).pace_finding() == "Gauge now sets the pace"
}

test "a dead heat that's broken is news only if the operator stops setting the pace" {
  expect findings(120, 100)[2] == "The operator still sets the pace"
  expect findings(120, 200)[2] == "Grinder now sets the pace"
  expect findings(200, 120)[2] == "The operator and Grinder now both set the pace"
}

test "a change in output that's too small to show isn't called 0.0%" {
  (slow, slower) = (with_times(triangle(), 1, 50, 3000), with_times(triangle(), 1, 50, 3001))
  expect compare(slower, slow).output_finding() == "Output rises by less than 0.1%"
  expect compare(slow, slower).output_finding() == "Output falls by less than 0.1%"
}

// Those whose own work fills the cycle. This doesn't look at the plan's `pace` or `slowest`.
fn busy_throughout(floor: Layout, plan: Plan) -> List<Text> {
  stations = stations_of(floor)
  machines = stations.filter(it => it.tending.hand + it.tending.run == plan.ordinary.cycle.time)
  var names = machines.map(it => "{it.piece.name}")
  if stations.sum(it => it.tending.hand) + plan.ordinary.cycle.walking == plan.ordinary.cycle.time {
    names.insert(0, "The operator")
  }

  names
}

test "the findings are true of any cell and any proposal" (seed: u32) {
  var rng = random.new(seed)
  (gait, before) = (any_gait(edit rng), any_cell(edit rng))
  after = any_proposal(edit rng, before)
  sheet = compare(before, after, gait: gait)
  (was, now) = (sheet.before, sheet.after)

  match sheet.steps_finding().words().list() {
    [count, _, "saved", "each", "cycle"] => expect count.to_int() == was.steps - now.steps
    [count, _, "added", "each", "cycle"] => expect count.to_int() == now.steps - was.steps
    else => expect sheet.steps_finding() == "No steps saved" and was.steps == now.steps
  }

  // Output is in parts an hour.
  (output_before, output_after) =
    (36_000.0 / F64(was.ordinary.cycle.time), 36_000.0 / F64(now.ordinary.cycle.time))
  rise = (output_after - output_before) / output_before * 100.0
  match sheet.output_finding().replace("%", "").words().list() {
    ["Output", "rises", "by", size] => expect ((size.to_float() else -1.0) - rise).abs() < 0.0501
    ["Output", "falls", "by", size] => expect ((size.to_float() else -1.0) + rise).abs() < 0.0501
    ["Output", "is", "unchanged"] =>
      expect rise == 0.0 and now.ordinary.cycle.waiting <= was.ordinary.cycle.waiting
    ["No", "more", ..] =>
      expect rise == 0.0 and now.ordinary.cycle.waiting > was.ordinary.cycle.waiting
    else => expect 0.0 < rise.abs() < 0.1
  }

  (setters_before, setters) = (busy_throughout(before, was), busy_throughout(after, now))
  finding = sheet.pace_finding()
  expect named_in(finding) == setters
  is_still = setters.all(it => setters_before.has(it))
    and setters.has("The operator") == setters_before.has("The operator")
  expect finding.contains(if is_still { " still " } else { " now " })
}

// Who a sentence says sets the pace.
fn named_in(sentence: Str) -> List<Text> {
  var names = sentence.cut_text(" set").0.replace(" and ", ", ")
  for word in [" still", " now", " both"] { names = names.replace(word, "") }
  names.split_text(", ").map(it => "{it}")
}

test "speeding up all who are said to set the pace raises output" (seed: u32) {
  var rng = random.new(seed)
  (gait, floor) = (any_gait(edit rng), any_cell(edit rng))
  plan = Plan.of(floor, gait)
  named = named_in(pace_headline(plan.ordinary))
  var quicker = copy floor
  for it in stations_of(floor) {
    hand_cut = if named.has("The operator") { 1 } else { 0 }
    run_cut = if named.has(it.piece.name) { min(1, it.tending.run) } else { 0 }
    quicker = with_times(quicker, it.piece.id, it.tending.hand - hand_cut, it.tending.run - run_cut)
  }

  expect Plan.of(quicker, gait).ordinary.cycle.time < plan.ordinary.cycle.time
}

test "the advice names just those who would set the pace with no walking" (seed: u32) {
  var rng = random.new(seed)
  (gait, floor) = (any_gait(edit rng), any_cell(edit rng))
  (_, some(forecast)) = pace_advice(Plan.of(floor, gait)).cut_text("After that, ") else return
  longest = stations_of(floor).map(it => it.tending.hand + it.tending.run).max()
  slowest = stations_of(floor).filter(it => it.tending.hand + it.tending.run == longest)
  expect named_in(forecast) == slowest.map(it => "{it.piece.name}")
}
