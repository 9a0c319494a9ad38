// The floor that's being worked on.
import widgets/shortcuts
import ../rules/geometry { Point, Rect }
import ../rules/piece { Piece }
import ../rules/plan { Station }
import ../state/commands
import ../state/dragging
import ../state/outcomes
import ../state/player
import ../state/selection
import ../state/workspace
import ./advice { BetterPlaces }
import ./floor_parts { PieceShape, Spot }
import ./floor_plan { FloorPlan }
import ./playback { Scene }

pub view Floor() {
  var listener = shortcuts.Listener()
  layout = workspace.layout

  <FloorPlan
    version={workspace.version}
    width={layout.width}
    depth={layout.depth}
    piece={MovablePiece}
    spot={MovableSpot}
    under_loop={BetterPlaces}
    id="floor"
    class="floor"
    style.--shape={F64(layout.width) / F64(layout.depth)}
    role="group"
    tabindex="-1"
    aria-label="Floor plan"
    on.bare_floor_click={selection.select(none)}
    on.keydown={if @listener.press(event, commands.on_the_floor) is some(id) { commands.run(id) }}
    on.pointermove={dragging.follow(event)}
    on.pointerup={dragging.drop(event)}
    on.pointercancel={dragging.cancel()}
    on.touchmove={if dragging.is_holding { event.prevent_default() }}
  >
    <Overlay/>
  </FloorPlan>
}

// The empty move handlers here and below make a piece keep the pointer outside its own edges.
// The focus alone doesn't select a piece, since Tab has to pass the others to reach its fields.
view MovablePiece(it: Piece, zoom: F64) {
  var listener = shortcuts.Listener()

  fn press(event: KeyEvent) {
    chosen = @listener.press(event, commands.on_the_floor) else return
    event.stop_propagation()
    selection.select(it.id)
    commands.run(chosen)
  }

  <PieceShape
    shown={it}
    zoom={zoom}
    class="movable"
    role="button"
    tabindex="0"
    aria-label="{it.name} on the floor"
    data-tip={it.name}
    data-tip-side={if it.tending?.stand.side == :north { "bottom" } else { "top" }}
    aria-pressed={it.id == selection.piece?.id}
    on.click={selection.select(it.id)}
    on.keydown={press(event)}
    on.keydown.enter={selection.select(it.id)}
    on.keydown.space.prevent={selection.select(it.id)}
    on.pointerdown={dragging.begin(it.id, :body, event)}
    on.pointermove={}
  />
}

view MovableSpot(station: Station, place: Point, zoom: F64) {
  <Spot
    station={station}
    place={place}
    zoom={zoom}
    class="movable"
    class.blocked={outcomes.current is :stuck(problem) and problem.is_about(station)}
    on.pointerdown={dragging.begin(station.piece.id, :spot, event)}
    on.pointermove={}
  />
}

// This changes at every frame of the playback, so it's a view of its own.
view Overlay() {
  if outcomes.current is :planned(found) and player.time is some(time) {
    <Scene lap={found.ordinary} time={time}/>
  }
  if dragging.refused is some(area) { <Refused area={area}/> }
}

view Refused(area: Rect) {
  <rect
    class="refused"
    x={area.left}
    y={area.top}
    width={area.right - area.left}
    height={area.bottom - area.top}
    rx="7"
  />
}
