// Lists what has to be done on the floor to get from one layout to the other.
import ./layout { Layout }
import ./piece { Job, Piece, Tending }
import ./plan { stations_of }
import ./wording { exact_metres, metres, seconds, whole }

// Nobody on the floor could tell them apart. Two stands that are past the end of a side are one.
spec fn are_alike(a: Piece, b: Piece) -> Bool {
  Piece { ..a, tending: none } == Piece { ..b, tending: none } and match (a.tending, b.tending) {
    (some(one), some(other)) => (one.hand, one.run) == (other.hand, other.run)
      and one.job == other.job
      and a.spot(one.stand) == b.spot(other.stand)
    (none, none) => true
    else => false
  }
}

// The stations' ids, in the order that the loop takes them.
spec fn visited(floor: Layout) -> [Int] {
  floor.pieces.filter(it => it.tending is not none).map(it => it.id)
}

pub fn between(before: Layout, after: Layout) -> List<Text> {
  // The sheet says that nothing has changed only if nothing has.
  claim if result.is_empty() {
    (every it in after.pieces {
      any was in before.pieces { are_alike(was, it) }
    })
      and (every it in before.pieces {
        any now in after.pieces { are_alike(it, now) }
      })
      and (before.width, before.depth) == (after.width, after.depth)
  }

  claim if result.is_empty() { visited(before) == visited(after) }
  claim if before == after { result.is_empty() }

  var lines = List<Text>()
  for now in after.pieces {
    notes: List<Text> = if before.find(now.id) is some(was) {
      piece_changes(was, now)
    } else {
      ["added"] + job_changes(none, now.tending?.job)
    }

    if not notes.is_empty() { lines.push("{now.name}: {notes.join(", ")}") }
  }

  for was in before.pieces {
    if after.find(was.id) is not none { continue }
    with_job: Text = if was.tending?.job is some(job) { ", with its job “{job.name}”" } else { "" }

    lines.push("{was.name}: removed{with_job}")
  }

  if shared_order(before, after) != shared_order(after, before) {
    lines.push("New order: {stations_of(after).map(it => "{it.piece.name}").join(" → ")}")
  }

  if (before.width, before.depth) != (after.width, after.depth) {
    lines.push("The floor is now {exact_metres(after.width)} by {exact_metres(after.depth)}")
  }

  lines
}

fn order_of(floor: Layout) -> List<Int> {
  floor.pieces.filter(it => it.tending is not none).map(it => it.id)
}

// Adding or removing a station doesn't count as a new order.
fn shared_order(floor: Layout, other: Layout) -> List<Int> {
  order_of(floor).filter(id => other.find(id)?.tending is not none)
}

fn piece_changes(was: Piece, now: Piece) -> List<Text> {
  claim if was.id == now.id { result.is_empty() == are_alike(was, now) }

  var notes = List<Text>()
  if was.name != now.name { notes.push("was called {was.name}") }
  if was.kind != now.kind { notes.push("kind {was.kind.label} → {now.kind.label}") }

  // A piece that's turned or resized about its corner, or about its middle, hasn't moved.
  if (was.x, was.y) != (now.x, now.y) and was.center() != now.center() {
    distance = was.center().distance_to(now.center()).round().to_int() else panic("it's finite")
    notes.push(if distance < 10 { "moved {distance} cm" } else { "moved {metres(distance)}" })
  }

  if (was.width, was.depth) != (now.width, now.depth) {
    notes.push(if (was.width, was.depth) == (now.depth, now.width) { "turned" } else { "resized" })
  }

  match (was.tending, now.tending) {
    (some(earlier), some(later)) => {
      if was.within_side(earlier.stand) != now.within_side(later.stand) {
        notes.push("new standing spot")
      }

      notes.append(time_changes(earlier, later))
    }
    (some(_), none) => notes.push("no longer tended")
    (none, some(_)) => notes.push("now tended")
    (none, none) => {}
  }

  notes + job_changes(was.tending?.job, now.tending?.job)
}

fn time_changes(was: Tending, now: Tending) -> List<Text> {
  var notes = List<Text>()
  if was.hand != now.hand {
    notes.push("hand time {seconds(was.hand)} → {seconds(now.hand)}")
  }

  if was.run != now.run {
    notes.push("running time {seconds(was.run)} → {seconds(now.run)}")
  }

  notes
}

fn job_changes(was: Job?, now: Job?) -> List<Text> {
  claim result.is_empty() == (was == now)

  var notes: List<Text> = match (was, now) {
    (some(old_job), some(new_job)) => alterations(old_job, new_job)
    (none, some(job)) => ["job “{job.name}” added"]
    (some(job), none) => ["job “{job.name}” removed"]
    (none, none) => []
  }

  match (was?.is_job_only else false, now?.is_job_only else false) {
    (false, true) => notes.push("now job only")
    (true, false) => notes.push("no longer job only")
    else => {}
  }

  notes
}

fn alterations(was: Job, now: Job) -> List<Text> {
  var notes = List<Text>()
  if was.name != now.name { notes.push("job “{was.name}” → “{now.name}”") }
  if was.hand != now.hand {
    notes.push("job's hand time {seconds(was.hand)} → {seconds(now.hand)}")
  }

  if was.run != now.run {
    notes.push("job's running time {seconds(was.run)} → {seconds(now.run)}")
  }

  if was.once_in != now.once_in {
    notes.push("job once in {whole(was.once_in)} → {whole(now.once_in)}")
  }

  notes
}
