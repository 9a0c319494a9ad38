// The parts of a floor plan, which is drawn in centimetres. `zoom`, and `--zoom` in the styles, is
// how much its marks are enlarged by.
import icons { Icon }
import ../rules/geometry { Point }
import ../rules/layout { Layout }
import ../rules/motion
import ../rules/piece { Kind, Piece }
import ../rules/plan { Lap, Plan, Station }

// Any more would be a smear, and slow to draw.
const max_footprints = 300

pub view Grid(layout: Layout) {
  <g class="grid" aria-hidden="true">
    <rect width={layout.width} height={layout.depth}/>
    for x in 100..layout.width by 100 {
      <line x1={x} x2={x} y2={layout.depth}/>
      <text x={x + 4} y="15">"{x / 100} m"</text>
    }
    for y in 100..layout.depth by 100 {
      <line y1={y} y2={y} x2={layout.width}/>
      <text x="4" y={y - 4}>"{y / 100}"</text>
    }
  </g>
}

pub view KindIcon(kind: Kind) {
  match kind {
    :grinder => <Icon name={icons.disc_3}/>
    :washer => <Icon name={icons.droplets}/>
    :gauge => <Icon name={icons.gauge}/>
    :rack => <Icon name={icons.boxes}/>
    :obstacle => <Icon name={icons.brick_wall}/>
  }
}

pub view PieceShape(shown: Piece, zoom: F64, ...g) {
  // However thin a piece is, there's enough of it to point at.
  (width, depth) = (F64(shown.width), F64(shown.depth))
  (across, down) = (max(width, 10.0 * zoom), max(depth, 10.0 * zoom))

  <g class="piece kind-{shown.kind.name}" transform="translate({shown.x} {shown.y})" ...>
    <rect
      x={(width - across) / 2.0}
      y={(depth - down) / 2.0}
      width={across}
      height={down}
      fill="transparent"
    />
    <rect class="body" width={shown.width} height={shown.depth} rx="7"/>
    <foreignObject width={shown.width} height={shown.depth}>
      <div class="nameplate" class.tight={min(shown.width, shown.depth) < 100}>
        if shown.kind != :obstacle and shown.depth >= 70 { <KindIcon kind={shown.kind}/> }
        if shown.width >= 50 and shown.depth >= 20 { <span>{shown.name}</span> }
      </div>
    </foreignObject>
  </g>
}

// The outline of each piece that's no longer where it was, with a line to where it went. Pieces
// that are paired have one id in both layouts.
pub view OldPlaces(before: Layout, after: Layout) {
  for was in before.pieces {
    current = after.find(was.id)
    if current?.footprint() == was.footprint() { continue }
    <g class="old-place kind-{was.kind.name}" aria-hidden="true">
      <rect x={was.x} y={was.y} width={was.width} height={was.depth} rx="7"/>
      if current?.center() is some(to) {
        <line x1={was.center().x} y1={was.center().y} x2={to.x} y2={to.y}/>
      }
    </g>
  }
}

pub view PaceTags(lap: Lap) {
  for machine in lap.pace_setters() {
    <g
      class="pace-tag"
      transform="translate({machine.center().x} {machine.y + 6})"
      aria-hidden="true"
    >
      <rect x="-56" y="-12" width="112" height="24" rx="12"/>
      <text>"Sets the pace"</text>
    </g>
  }
}

// The room that a station's number needs, which includes its border and a little outside that.
pub fn number_radius(zoom: F64) -> Int { (20.0 * zoom).round().to_int() else panic("it's finite") }

// A line to the spot from its number, if that has stepped aside.
pub view Leader(station: Station, place: Point) {
  at = station.spot()

  if place != at {
    <line class="leader" x1={at.x} y1={at.y} x2={place.x} y2={place.y}/>
  }
}

// Where the operator stands, with the station's number, which is drawn at `place`.
pub view Spot(station: Station, place: Point, zoom: F64, ...g) {
  at = station.spot()

  <g class="spot" transform="translate({at.x} {at.y})" ...>
    <circle class="reach" r="28"/>
    <g transform="translate({place.x - at.x} {place.y - at.y}) scale({zoom})">
      <circle r="17"/>
      <text>{station.number}</text>
    </g>
  </g>
}

pub view WalkingLoop(plan: Plan) {
  <g class="side-trips" aria-hidden="true">
    for i, trip in plan.long_cycles.filter_map(it => it.side_trip()) key i {
      <polyline points={points_text(trip.route)} style.--way-out="{trip.way_out}px"/>
    }
  </g>
  <g class="walking-loop" aria-hidden="true">
    for i, leg in plan.ordinary.legs key i { <polyline points={points_text(leg.route)}/> }
    if plan.steps <= max_footprints {
      for i, pose in motion.footprints(plan) key i {
        side = if i % 2 == 0 { 1 } else { -1 }
        <path
          class="footprint"
          transform="translate({pose.x} {pose.y}) rotate({pose.heading}) scale(1 {side})"
          d="M-4 5C2 2 13 1 13 7S2 14-4 12ZM-7 5H-10C-15 5-15 12-10 12H-7Z"
        />
      }
    }
  </g>
}

fn points_text(points: [Point]) -> Text { points.map(it => "{it.x},{it.y}").join(" ") }
