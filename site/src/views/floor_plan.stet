// One layout's floor plan, put together in the same way for the editor and for the sheet.
import ../rules/geometry { Point }
import ../rules/marks
import ../rules/piece { Piece }
import ../rules/plan { Plan, Station, stations_of }
import ../rules/study { Version }
import ../state/outcomes
import ../state/workspace
import ./floor_parts {
  Grid, Leader, OldPlaces, PaceTags, PieceShape, Spot, WalkingLoop, number_radius,
}

// `width` and `depth` are how much floor it has room for. The editor passes its own `piece` and
// `spot`, which can be moved, and more to draw `under_loop`. Any children go on top.
pub view FloorPlan(
  version: Version,
  width: Int,
  depth: Int,
  piece: view(Piece, F64) = view(shown, zoom) { <PieceShape shown={shown} zoom={zoom}/> },
  spot: view(Station, Point, F64) = view(station, place, zoom) {
    <Spot station={station} place={place} zoom={zoom}/>
  },
  under_loop: view(Plan),
  children: view(),
  on.bare_floor_click,
  ...svg,
) {
  live layout = workspace.study.layout(version)
  live zoom = marks.magnification(width, depth)
  live stations = stations_of(@layout)
  live places = marks.number_places(@layout, number_radius(@zoom))
  live outcome = if version == :before { outcomes.before } else { outcomes.after }

  <svg viewBox="0 0 {width} {depth}" style.--zoom={@zoom} ...>
    <g role="presentation" on.click={on.bare_floor_click()}><Grid layout={@layout}/></g>
    if version == :after {
      <OldPlaces before={workspace.study.before} after={outcomes.paired_after}/>
    }
    <g class="pieces">
      for it in @layout.pieces { piece(it, @zoom) }
    </g>
    if @outcome is :planned(found) {
      under_loop(found)
      <WalkingLoop plan={found}/>
      <PaceTags lap={found.ordinary}/>
    }
    <g class="spots">
      for i, station in @stations key station.piece.id {
        <Leader station={station} place={@places[i]}/>
      }
      for i, station in @stations key station.piece.id { spot(station, @places[i], @zoom) }
    </g>
    children()
  </svg>
}
