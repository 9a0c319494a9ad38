// Layouts whose figures are easy to work out by hand.
import ./layout { Layout }
import ./piece { HandTime, Job, JobTime, Kind, OnceIn, Piece, RunTime, Side, Stand, Tending }

fn station(id: Int, kind: Kind, x: Int, y: Int, side: Side, hand: HandTime, run: RunTime) -> Piece {
  tending = Tending { stand: Stand { side, along: 50 }, hand, run }
  Piece { id, kind, name: kind.label, x, y, width: 100, depth: 100, tending }
}

// The operator stands at (2 m, 2 m), (6 m, 2 m) and (6 m, 5 m), so the walks are 4, 3 and 5 m. With
// 15 s of work the cycle is 27 s, and the grinder, which is slowest, needs 25 s.
pub fn triangle() -> Layout {
  var floor = Layout(1000, 700)
  floor.put(station(1, :grinder, 150, 70, :south, 50, 200))
  floor.put(station(2, :washer, 550, 70, :south, 40, 100))
  floor.put(station(3, :gauge, 550, 530, :north, 60, 30))
  floor
}

// The operator stands below its middle, works for 6 s, and it then runs for 40 s.
pub fn grinder(id: Int, name: Str, x: Int) -> Piece {
  tending = Tending { stand: Stand { side: :south, along: 90 }, hand: 60, run: 400 }
  Piece { id, kind: :grinder, name, x, y: 40, width: 180, depth: 130, tending }
}

// Work is 12 s and walking 6 s. Both grinders need 46 s, so the operator waits for 28 s.
pub fn twins() -> Layout {
  var floor = Layout(1000, 640)
  floor.put(grinder(1, "A", 100))
  floor.put(grinder(2, "B", 400))
  floor
}

// The twins, with B's left edge at 3 m.
pub fn closer_twins() -> Layout {
  var floor = twins()
  floor.put(grinder(2, "B", 300))
  floor
}

// The loop is 20.3 m along the row, and the same back.
pub fn line_of_eight(width: Int, depth: Int) -> Layout {
  var floor = Layout(width, depth)
  for i in 0..8 { floor.put(grinder(i, "Grinder {i + 1}", 60 + 290 * i)) }
  floor
}

pub fn wall(x: Int, y: Int, width: Int, depth: Int) -> Piece {
  Piece { id: 9, kind: :obstacle, name: "Wall", x, y, width, depth }
}

pub fn with_times(take floor: Layout, id: Int, hand: HandTime, run: RunTime) -> Layout {
  it = floor.find(id) else panic("there's no such piece")
  floor.put(Piece { ..it, tending: it.tending.map(own => Tending { ..own, hand, run }) })
  floor
}

// The legs are 3, 4 and 5 m. Work is 19 s and waiting 15 s, and B needs the whole cycle of 46 s.
pub fn small_cell() -> Layout {
  var floor = Layout(1000, 800)
  floor.put(grinder(1, "A", 100))
  floor.put(grinder(2, "B", 400))
  tending = Tending { stand: Stand { side: :north, along: 60 }, hand: 70, run: 50 }
  floor.put(Piece {
    id: 3,
    kind: :gauge,
    name: "Gauge",
    x: 430,
    y: 630,
    width: 120,
    depth: 80,
    tending,
  })

  with_times(floor, 1, 60, 300)
}

pub fn with_job(take floor: Layout, id: Int, job: Job?) -> Layout {
  it = floor.find(id) else panic("there's no such piece")
  floor.put(Piece { ..it, tending: it.tending.map(own => Tending { ..own, job }) })
  floor
}

pub fn dressing(run: JobTime, once_in: OnceIn) -> Job { Job { name: "Dress wheel", run, once_in } }

pub fn sampling(hand: JobTime, once_in: OnceIn) -> Job { Job { name: "Sample", hand, once_in } }

pub fn job_only(job: Job) -> Job { Job { ..job, is_job_only: true } }

// The small cell, whose gauge is visited only to take a sample of 40 s, once in 5. The ordinary
// loop is 6 m, and the side trip adds 6 m.
pub fn sampled_cell() -> Layout { with_job(small_cell(), 3, job_only(sampling(400, 5))) }

// The sampled cell, with the gauge's spot 2.25 m from B's and 3.75 m from A's.
pub fn nearer_gauge() -> Layout {
  var floor = sampled_cell()
  floor.put(Piece { ..floor.pieces[2], y: 455 })
  floor
}

// The sampled cell, with a job at each station.
pub fn three_jobs(at_a: OnceIn, at_b: OnceIn, at_gauge: OnceIn) -> Layout {
  floor = with_job(with_job(small_cell(), 1, dressing(480, at_a)), 2, dressing(250, at_b))
  with_job(floor, 3, job_only(sampling(400, at_gauge)))
}
