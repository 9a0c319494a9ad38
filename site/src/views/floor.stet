// The floor that's being worked on.
import ../rules/plan { stations_of }
import ../state/workspace
import ./floor_parts { Grid, PieceShape, Spot, WalkingLoop }

pub view Floor() {
  layout = workspace.layout

  <svg id="floor" viewBox="0 0 {layout.width} {layout.depth}" role="img" aria-label="Floor plan">
    <Grid layout={layout}/>
    for it in layout.pieces { <PieceShape shown={it}/> }
    if workspace.outcome is :planned(found) { <WalkingLoop plan={found}/> }
    for i, station in stations_of(layout) key i { <Spot station={station} number={i + 1}/> }
  </svg>
}
