// Made-up cells for the tests that take a seed. Generated lists of pieces would mostly be heaped in
// one corner, and have no loop.
import random { Rng }
import ./fixtures { with_job }
import ./layout { Layout }
import ./piece { Job, Piece, Side, Stand, Tending }
import ./plan { Gait, Outcome, stations_of }

// The times come from a few values, so that machines often tie.
fn any_tending(edit rng: Rng) -> Tending {
  stand = Stand { side: Side.all[rng.below(4)], along: rng.below(200) }
  run = if rng.below(20) == 0 { 36_000 } else { [0, 200, 400, 440][rng.below(4)] }
  Tending { stand, hand: [20, 60, 61][rng.below(3)], run }
}

fn any_piece(edit rng: Rng, id: Int) -> Piece {
  is_station = id < 2 or rng.below(3) > 0
  Piece {
    id,
    kind: if is_station { :grinder } else { :obstacle },
    name: "No. {id}",
    x: rng.below(900),
    y: rng.below(600),
    width: 10 + rng.below(250),
    depth: 10 + rng.below(250),
    tending: if is_station { any_tending(edit rng) } else { none },
  }
}

pub fn any_gait(edit rng: Rng) -> Gait {
  Gait { speed: 10 + rng.below(150), step_length: 20 + rng.below(131) }
}

fn has_loop(floor: Layout) -> Bool { Outcome.of(floor, Gait {}) is :planned(_) }

// It has up to eight pieces, and a loop.
pub fn any_cell(edit rng: Rng) -> Layout {
  for _ in 0..1000 {
    var floor = Layout(1000, 700)
    for id in 0..1 + rng.below(8) {
      floor.put(any_piece(edit rng, id)) catch _ { continue }
    }

    if has_loop(floor) { return floor }
  }

  panic("hardly any cell has a loop")
}

// The cell after a few of the changes that a circle might try. It still has a loop.
pub fn any_proposal(edit rng: Rng, take floor: Layout) -> Layout {
  for step in 0..1 + rng.below(4) {
    var tried = copy floor
    change(edit rng, edit tried, 10 + step) catch _ { continue }
    if has_loop(tried) { floor = tried }
  }

  floor
}

fn change(edit rng: Rng, edit floor: Layout, new_id: Int) {
  it = floor.pieces[rng.below(floor.pieces.size)]
  other = any_piece(edit rng, new_id)
  Tending { stand, hand, run, .. } = any_tending(edit rng)
  match rng.below(14) {
    0 => floor.put(other)
    1 => floor.remove(it.id)
    2 => floor.reorder(it.id, none)
    3 => floor.put(it.turned())
    4 => floor.put(it.with_stand(stand))
    5 => floor.put(Piece { ..it, tending: it.tending.map(was => Tending { ..was, hand }) })
    6 => floor.put(Piece { ..it, tending: it.tending.map(was => Tending { ..was, run }) })
    7 => floor.put(Piece { ..it, depth: other.depth })
    8 => floor.resize(floor.width + rng.below(2) * 50, floor.depth + rng.below(2))
    9 => floor.put(Piece { ..it, y: it.y + 1 })
    10 => for station in copy floor.pieces {
      floor.put(Piece {
        ..station,
        tending: station.tending.map(was => Tending { ..was, hand: was.hand - 1 }),
      })
    }
    else => floor.put(Piece { ..it, x: other.x, y: other.y })
  }
}

// The times are near those of the stations, so that some jobs are caught up and some aren't.
pub fn any_job(edit rng: Rng) -> Job {
  Job {
    name: ["Dress", "Sample"][rng.below(2)],
    hand: rng.below(2) * rng.below(500),
    run: rng.below(2) * rng.below(900),
    once_in: 2 + rng.below([3, 20][rng.below(2)]),
    is_job_only: rng.below(3) == 0,
  }
}

// The cell with up to this many jobs. It still has a loop.
pub fn with_any_jobs(edit rng: Rng, take floor: Layout, most: Int) -> Layout {
  for _ in 0..most {
    stations = stations_of(floor)
    tried = with_job(floor, stations[rng.below(stations.size)].piece.id, any_job(edit rng))
    if has_loop(tried) { floor = tried }
  }

  floor
}
