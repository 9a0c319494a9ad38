// The floor that's being worked on.
import widgets/shortcuts
import ../rules/geometry { Rect }
import ../rules/marks
import ../rules/plan { stations_of }
import ../state/commands
import ../state/dragging
import ../state/outcomes
import ../state/player
import ../state/selection
import ../state/workspace
import ./advice { BetterPlaces }
import ./floor_parts {
  Grid, Leaders, OldPlaces, PaceTags, PieceShape, Spot, WalkingLoop, number_places,
}
import ./playback { Scene }

live zoom = marks.magnification(workspace.layout.width, workspace.layout.depth)

pub view Floor() {
  var listener = shortcuts.Listener()
  layout = workspace.layout

  <svg
    id="floor"
    viewBox="0 0 {layout.width} {layout.depth}"
    style.--shape={F64(layout.width) / F64(layout.depth)}
    style.--zoom={@zoom}
    role="group"
    tabindex="-1"
    aria-label="Floor plan"
    on.keydown={if @listener.press(event, commands.on_the_floor) is some(id) { commands.run(id) }}
    on.pointermove={dragging.follow(event)}
    on.pointerup={dragging.drop(event)}
    on.pointercancel={dragging.cancel()}
    on.touchmove={if dragging.is_holding { event.prevent_default() }}
  >
    <g role="presentation" on.click={selection.select(none)}>
      <Grid layout={layout}/>
    </g>
    <OldPlaces before={workspace.study.before} now={layout}/>
    <Pieces/>
    if outcomes.current is :planned(found) {
      <BetterPlaces plan={found}/>
      <WalkingLoop plan={found}/>
      <PaceTags lap={found.ordinary}/>
    }
    <Spots/>
    if outcomes.current is :planned(found) and player.time is some(time) {
      <Scene lap={found.ordinary} time={time}/>
    }
    if dragging.refused is some(area) { <Refused area={area}/> }
  </svg>
}

// The empty move handlers here and below make a piece keep the pointer outside its own edges.
// The focus alone doesn't select a piece, since Tab has to pass the others to reach its fields.
view Pieces() {
  var listener = shortcuts.Listener()

  fn press(id: Int, event: KeyEvent) {
    chosen = @listener.press(event, commands.on_the_floor) else return
    event.stop_propagation()
    selection.select(id)
    commands.run(chosen)
  }

  <g class="pieces">
    for it in workspace.layout.pieces {
      <PieceShape
        shown={it}
        zoom={@zoom}
        class="movable"
        role="button"
        tabindex="0"
        aria-label="{it.name} on the floor"
        data-tip={it.name}
        data-tip-side={if it.tending?.stand.side == :north { "bottom" } else { "top" }}
        aria-pressed={it.id == selection.piece?.id}
        on.click={selection.select(it.id)}
        on.keydown={press(it.id, event)}
        on.keydown.enter={selection.select(it.id)}
        on.keydown.space.prevent={selection.select(it.id)}
        on.pointerdown={dragging.begin(it.id, :body, event)}
        on.pointermove={}
      />
    }
  </g>
}

view Spots() {
  places = number_places(workspace.layout, @zoom)

  <g class="spots">
    <Leaders layout={workspace.layout} places={places}/>
    for i, station in stations_of(workspace.layout) key station.piece.id {
      <Spot
        station={station}
        number={i + 1}
        place={places[i]}
        zoom={@zoom}
        class="movable"
        class.blocked={outcomes.current is :stuck(problem) and problem.is_about(station)}
        on.pointerdown={dragging.begin(station.piece.id, :spot, event)}
        on.pointermove={}
      />
    }
  </g>
}

view Refused(area: Rect) {
  <rect
    class="refused"
    x={area.left}
    y={area.top}
    width={area.right - area.left}
    height={area.bottom - area.top}
    rx="7"
  />
}
