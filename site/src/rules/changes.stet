// Lists what has to be done on the floor to get from one layout to the other.
import ./layout { Layout }
import ./piece { Job, Piece }
import ./plan { stations_of }
import ./wording { metres, seconds }

pub fn between(before: Layout, after: Layout) -> List<Text> {
  var lines = List<Text>()
  for now in after.pieces {
    notes: List<Text> = if before.find(now.id) is some(was) {
      piece_changes(was, now)
    } else {
      ["added"]
    }

    if not notes.is_empty() { lines.push("{now.name}: {notes.join(", ")}") }
  }

  for was in before.pieces {
    if after.find(was.id) is none { lines.push("{was.name}: removed") }
  }

  if shared_order(before, after) != shared_order(after, before) {
    lines.push("New order: {stations_of(after).map(it => "{it.piece.name}").join(" → ")}")
  }

  if (before.width, before.depth) != (after.width, after.depth) {
    lines.push("The floor is now {metres(after.width)} by {metres(after.depth)}")
  }

  lines
}

// Adding or removing a station doesn't count as a new order.
fn shared_order(floor: Layout, other: Layout) -> List<Int> {
  stations_of(floor).map(it => it.piece.id).filter(id => other.find(id) is not none)
}

fn piece_changes(was: Piece, now: Piece) -> List<Text> {
  var notes = List<Text>()
  if was.name != now.name { notes.push("was called {was.name}") }
  if (was.x, was.y) != (now.x, now.y) {
    distance = was.center().distance_to(now.center()).round().to_int() else panic("it's finite")
    notes.push("moved {metres(distance)}")
  }

  if (was.width, was.depth) != (now.width, now.depth) {
    notes.push(if (was.width, was.depth) == (now.depth, now.width) { "turned" } else { "resized" })
  }

  if was.job is some(old_job) and now.job is some(new_job) {
    notes.append(job_changes(old_job, new_job))
  }

  notes
}

fn job_changes(was: Job, now: Job) -> List<Text> {
  var notes = List<Text>()
  if was.stand != now.stand { notes.push("new standing spot") }
  if was.hand != now.hand {
    notes.push("hand time {seconds(was.hand)} → {seconds(now.hand)}")
  }

  if was.run != now.run {
    notes.push("running time {seconds(was.run)} → {seconds(now.run)}")
  }

  notes
}
