// One thing on the floor: a station that the operator tends, or an obstacle to walk round.
import json { Json }
import ./geometry { Point, Rect }
import ./within { Within }

// The middle of the operator's body keeps this far from everything, so an aisle needs twice as
// much.
pub const clearance = 30
pub const grid = 10
pub const max_length = 3000
pub const max_time = 36_000
pub const max_name_length = 40

// Lengths are in centimetres, and times in tenths of a second.
pub type Offset = Within<0, max_length>
pub type Length = Within<grid, max_length>
pub type HandTime = Within<1, max_time>
pub type RunTime = Within<0, max_time>
pub type JobTime = Within<0, max_time>

pub type OnceIn = Within<2, 1000>

pub type Name = Text where not it.is_blank() and it.char_count() <= max_name_length

pub type Side = north | east | south | west

// The operator stands beside this side, and `along` it from its west or north end.
pub data Stand { side: Side, along: Offset }

// How the operator tends a station in every cycle, and the job that they do there now and then.
pub data Tending { stand: Stand, hand: HandTime, run: RunTime, job: Job? = none }

// Work that's done only once in so many cycles, such as dressing a wheel. If the station
// `is_job_only`, ordinary cycles pass it by, and no time counts there but this `hand`.
pub data Job {
  name: Name,
  hand: JobTime = 0,
  run: JobTime = 0,
  once_in: OnceIn,
  is_job_only: Bool = false,
}

// The columns are what a new piece starts with. One with no hand time is an obstacle.
pub table Kind | label: Str | width: Length | depth: Length | hand: HandTime? | run: RunTime {
  grinder      | "Grinder"  | 160           | 120           | 60              | 300
  washer       | "Washer"   | 140           | 100           | 40              | 200
  gauge        | "Gauge"    | 100           | 80            | 60              | 50
  rack         | "Rack"     | 100           | 60            | 20              | 0
  obstacle     | "Obstacle" | 100           | 60            | none            | 0
}

// `x` and `y` are the north west corner. A piece that's tended is a station.
pub data Piece {
  key id: Int,
  kind: Kind,
  name: Name,
  x: Offset,
  y: Offset,
  width: Length,
  depth: Length,
  tending: Tending? = none,
}

pub Side is Json
pub Stand is Json
pub Job is Json
pub Kind is Json

// Studies were first saved under these two keys, and people still have them.
pub Tending is Json { job as "occasional" }
pub Piece is Json { tending as "job" }

// Rounds to the nearest line of the grid.
pub fn snap(length: Int) -> Int { (length + grid / 2).floor_div(grid) * grid }

pub fn Piece.new(id: Int, kind: Kind, name: Name) -> Piece {
  stand = Stand { side: :south, along: snap(kind.width / 2) }
  tending = kind.hand.map(hand => Tending { stand, hand, run: kind.run })
  Piece { id, kind, name, x: 0, y: 0, width: kind.width, depth: kind.depth, tending }
}

pub fn Piece.footprint(self) -> Rect {
  Rect { left: @x, top: @y, right: @x + @width, bottom: @y + @depth }
}

pub fn Piece.center(self) -> Point { Point { x: @x + @width / 2, y: @y + @depth / 2 } }

pub fn Piece.side_length(self, side: Side) -> Length {
  if side is :north | :south { @width } else { @depth }
}

// The spot faces the chosen side from 30 cm away, so a piece never crowds its own operator.
pub spec fn is_spot(spot: Point, piece: Piece, stand: Stand) -> Bool {
  (x, y) = (spot.x - piece.x, spot.y - piece.y)
  match stand.side {
    :north => y == -30 and x == min(stand.along, piece.width)
    :south => y == piece.depth + 30 and x == min(stand.along, piece.width)
    :west => x == -30 and y == min(stand.along, piece.depth)
    :east => x == piece.width + 30 and y == min(stand.along, piece.depth)
  }
}

// A stand that's past the end of its side, as after the piece has shrunk, is at the end.
pub fn Piece.within_side(self, stand: Stand) -> Stand {
  Stand { ..stand, along: min(stand.along, @side_length(stand.side)) }
}

pub fn Piece.spot(self, stand: Stand) -> Point {
  claim is_spot(result, self, stand)

  along = @within_side(stand).along
  match stand.side {
    :north => Point { x: @x + along, y: @y - clearance }
    :south => Point { x: @x + along, y: @y + @depth + clearance }
    :west => Point { x: @x - clearance, y: @y + along }
    :east => Point { x: @x + @width + clearance, y: @y + along }
  }
}

pub fn Piece.stand_nearest(self, point: Point) -> Stand {
  stands = Side.all.map(side => {
    along = if side is :north | :south { point.x - @x } else { point.y - @y }
    Stand { side, along: snap(along).clamp(0, @side_length(side)) }
  })

  stands.min_by(stand => @spot(stand).distance_to(point)) else panic("there are four sides")
}

pub fn Piece.with_stand(self, stand: Stand) -> Piece {
  // What's kept is the spot that's shown, so it stays put if the piece grows.
  claim if result.tending is some(now) {
    result.spot(now.stand) == @spot(stand) and now.stand.along <= @side_length(stand.side)
  }

  Piece { ..self, tending: @tending.map(own => Tending { ..own, stand: @within_side(stand) }) }
}

// A quarter turn clockwise, which takes the stand with it. The north west corner stays put, so that
// the piece stays on the grid and four turns bring it back.
pub fn Piece.turned(self) -> Piece {
  claim (result.tending?.hand, result.tending?.run) == (@tending?.hand, @tending?.run)
  claim result.tending?.job == @tending?.job
  claim if @tending is some(was) and result.tending is some(now) {
    result.spot(now.stand).x - @x == @y + @depth - @spot(was.stand).y
      and result.spot(now.stand).y - @y == @spot(was.stand).x - @x
  }

  tending = @tending.map(own => Tending { ..own, stand: @turned_stand(own.stand) })
  Piece { ..self, width: @depth, depth: @width, tending }
}

fn Piece.turned_stand(self, stand: Stand) -> Stand {
  along = @within_side(stand).along
  match stand.side {
    :north => Stand { side: :east, along }
    :east => Stand { side: :south, along: @depth - along }
    :south => Stand { side: :west, along }
    :west => Stand { side: :north, along: @depth - along }
  }
}
