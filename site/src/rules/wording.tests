import ./fixtures {
  dressing, grinder, job_only, sampled_cell, sampling, small_cell, triangle, wall, with_job,
  with_times,
}
import ./layout { Layout }
import ./piece { Piece }
import ./plan { Gait, Outcome }

test metres {
  1204 => "12.0 m"
  1205 => "12.1 m"
}

test "the advice names every machine that ties, in a dead heat too" {
  // Each needs the 27 s that the operator does.
  floor = with_times(with_times(with_times(triangle(), 1, 50, 220), 2, 40, 230), 3, 60, 210)
  expect pace_headline(Plan.of(floor, Gait {}).ordinary)
    == "The operator, Grinder, Washer and Gauge set the pace"
  expect pace_advice(Plan.of(floor, Gait {}))
    == "Grinder stops just as the operator returns. Any less walking would turn into waiting. The same goes for Washer and Gauge."
}

test "an operator who doesn't walk isn't told to walk less" {
  var floor = with_times(triangle(), 1, 50, 0)
  floor.remove(2)
  floor.remove(3)
  expect pace_advice(Plan.of(floor, Gait {})).starts_with("There's no walking left to cut.")
}

fn advice(floor: Layout) -> Text { pace_advice(Plan.of(floor, Gait {})) }

fn could_still_cut(time: Str) -> Text {
  "Less walking could still cut up to {time} from the average cycle."
}

test "the advice doesn't say that less walking is useless, if it would cut a job's loss" {
  expect advice(sampled_cell()) == could_still_cut("2.4 s")

  // A longer wait at B would leave A more time to catch up.
  expect advice(with_job(small_cell(), 1, dressing(300, 10))) == could_still_cut("0.5 s")

  // B stops just as the operator returns.
  expect advice(with_times(with_times(sampled_cell(), 1, 60, 0), 2, 60, 120))
    == could_still_cut("2.4 s")

  // The only walking is the side trip's 10 m.
  var alone = with_times(sampled_cell(), 1, 60, 0)
  alone.remove(2)
  expect advice(alone) == could_still_cut("2.0 s")
}

test "jobs leave any other advice as it is" {
  expect advice(with_job(small_cell(), 2, dressing(250, 20))) == advice(small_cell())
  expect advice(with_job(small_cell(), 3, job_only(sampling(220, 5))))
    == "The operator waits there for 28.0 s. Less walking won't raise output until its hand or running time is cut."
  expect advice(with_job(triangle(), 1, dressing(250, 20))) == advice(triangle())
}

type Gap = Int where 0 <= it <= 90

// Whether a gap between two corners is as wide as `needed`, measured in the way that a refusal
// says.
fn is_enough(across: Gap, down: Gap, needed: Int, refusal: Str) -> Bool {
  if refusal.contains("measured straight across or down the floor") {
    max(across, down) >= needed
  } else {
    across * across + down * down >= needed * needed
  }
}

// Checks that the page refuses the floor just if the gap is too small by its own words.
fn expect_true_reason(floor: Layout, across: Gap, down: Gap, needed: Int) {
  match Outcome.of(floor, Gait {}) {
    :planned(_) => expect max(across, down) >= needed
    :stuck(problem) => {
      refusal = problem_text(problem)
      expect refusal.contains(" {needed} cm ") and not is_enough(across, down, needed, refusal)
    }
  }
}

test "an aisle between two corners is refused only for a reason that a tape bears out" (
  across: Gap,
  down: Gap,
) {
  var floor = Layout(600, 700)
  floor.put(grinder(1, "A", 50))
  floor.put(Piece { ..grinder(2, "B", 50), y: 500 })
  floor.put(wall(0, 260, 280, 20))
  floor.put(Piece { ..wall(280 + across, 280 + down, 320 - across, 20), id: 10 })
  expect_true_reason(floor, across, down, 60)
}

test "a spot beside a corner is refused only for a reason that a tape bears out" (
  across: Gap,
  down: Gap,
) {
  // The operator stands at (190, 200).
  var floor = Layout(600, 700)
  floor.put(grinder(1, "A", 100))
  floor.put(wall(190 + across / 2, 200 + down / 2, 50, 50))
  expect_true_reason(floor, across / 2, down / 2, 30)
}
