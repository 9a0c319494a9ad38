// How figures, findings and refusals are put into words.
import ./jobs
import ./layout { Refusal, max_pieces }
import ./piece { Piece }
import ./plan { Lap, Plan, Problem }
import ./promises { is_operator_busy, machines_needing }
import ./study { Takt }

type OnePlace = Decimal(1)
type TwoPlaces = Decimal(2)

pub fn whole(count: Int) -> Text { count.with_commas() }

pub fn tenths(count: Int) -> Text { OnePlace.units(count).text() }

pub fn seconds(time: Int) -> Text { "{tenths(time)} s" }

pub fn metres(centimetres: Int) -> Text { "{tenths((centimetres + 5) / 10).with_commas()} m" }

// This has a second decimal place if it needs one.
pub fn exact_metres(centimetres: Int) -> Text {
  if centimetres % 10 == 0 { metres(centimetres) } else { "{TwoPlaces.units(centimetres)} m" }
}

// `size` is the size of the change, already in words.
pub fn signed(change: Int, size: Str) -> Text {
  if change == 0 { "no change" } else if change > 0 { "+{size}" } else { "−{size}" }
}

// The sentence names everyone whose own work fills the cycle, and nobody else.
pub spec fn names_who_sets_the_pace(sentence: Str, lap: Lap, adverb: Str) -> Bool {
  machines = machines_needing(lap, lap.cycle.time).map(it => "{it.name}")
  match if is_operator_busy(lap.cycle) { ["The operator"] + machines } else { machines } {
    [] => false
    [one] => sentence == "{one} {adverb}sets the pace"
    [one, other] if is_operator_busy(lap.cycle) =>
      sentence == "{one} and {other} {adverb}both set the pace"
    all => sentence
      == "{all[..all.size - 1].join(", ")} and {all[all.size - 1]} {adverb}set the pace"
  }
}

pub fn pace_headline(lap: Lap, adverb: Str = "") -> Text {
  claim names_who_sets_the_pace(result, lap, adverb)

  machines = names_of(lap.pace_setters())
  if not lap.cycle.has_no_wait() { return set_the_pace(machines, adverb) }
  if machines is [one] { return "The operator and {one} {adverb}both set the pace" }
  set_the_pace(["The operator"] + machines, adverb)
}

fn set_the_pace(names: [Text], adverb: Str) -> Text {
  "{listed(names)} {adverb}{if names.size == 1 { "sets" } else { "set" }} the pace"
}

fn names_of(machines: [Piece]) -> List<Text> { machines.map(it => "{it.name}") }

// As in "A, B and C".
fn listed(names: [Text]) -> Text {
  require not names.is_empty()

  last = names.size - 1
  if last == 0 { names[0] } else { "{names[..last].join(", ")} and {names[last]}" }
}

pub fn pace_advice(plan: Plan) -> Text {
  cycle = plan.ordinary.cycle

  // Less walking that can't shorten the ordinary cycle may still cut what the jobs lose.
  cut = plan.average.time - jobs.least_average(plan)
  if cycle.headroom() == 0 and cut > 0 {
    return "Less walking could still cut up to {seconds(cut)} from the average cycle."
  }

  slowest = names_of(plan.ordinary.machines_that_need(cycle.machine_limit))

  // Speeding up one machine gains nothing while another is just as slow.
  (place, subject, ties): (Text, Text, Text) = if slowest.size > 1 {
    ("at {slowest[0]}", slowest[0], " The same goes for {listed(slowest[1..])}.")
  } else {
    ("there", "It", "")
  }

  match cycle.pace {
    :machine => "The operator waits {place} for {seconds(cycle.waiting)}. Less walking won't raise output until its hand or running time is cut.{ties}"
    :operator | :both if cycle.walking == 0 =>
      "There's no walking left to cut. Only less hand work will raise output."
    :both => "{subject} stops just as the operator returns. Any less walking would turn into waiting.{ties}"
    :operator if cycle.headroom() == cycle.walking =>
      "Every step saved raises output, since no machine needs longer than the hand work takes."
    :operator => "Cutting up to {seconds(cycle.headroom())} of walking raises output. After that, {set_the_pace(slowest, "")}."
  }
}

pub fn takt_verdict(cycle_time: Int, takt: Takt) -> Text {
  if cycle_time > takt {
    return "Misses the takt time of {seconds(takt)} by {seconds(cycle_time - takt)}"
  }

  "Meets the takt time of {seconds(takt)}"
}

// The margins have square corners.
const squarely = "measured straight across or down the floor, not on a slant"

pub fn problem_text(problem: Problem) -> Text {
  match problem {
    :no_stations => "Add a grinder, a washer or a gauge to start the loop."
    :all_job_only => "At least one station has to be visited every cycle."
    :too_often => "The jobs come too often for each to have a cycle to itself."
    :cramped(station) => "There's no room to stand at {station.piece.name}. Its numbered spot needs 30 cm clear all round, {squarely}."
    :no_way(from, to) => "There's no way from {from.piece.name} to {to.piece.name}. An aisle needs to be 60 cm wide, {squarely}."
  }
}

pub fn refusal_text(refusal: Refusal) -> Text {
  match refusal {
    :off_the_floor(name) => "{name} would be off the floor."
    :overlaps(name, other) => "{name} would overlap {other}."
    :too_many => "A floor can have up to {max_pieces} things on it."
    :no_room => "There's no room for that. Move something, or make the floor larger."
  }
}

pub fn slide_text(name: Str, centimetres: Int) -> Text {
  "{name} slid {whole(centimetres)} cm to stay on the floor."
}

// These four are the answers to "Copy to After".
pub fn copied_text(name: Str) -> Text { "Copied {name} to After." }

pub const nothing_to_copy = "After already has that."

pub fn misfit_text(refusal: Refusal) -> Text {
  "That doesn't fit in After. {refusal_text(refusal)}"
}

pub fn namesake_text(name: Str) -> Text {
  "It isn't clear which {name} is which. Give them different names, in Before and in After."
}
