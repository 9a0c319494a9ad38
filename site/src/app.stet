import ./rules/example
import ./rules/plan { Outcome, stations_of }
import ./views/floor_parts { Grid, PieceShape, Spot, WalkingLoop }

view Page() {
  study = example.begun()
  layout = study.before

  <main class="flow">
    <h1>"Work Cell Walking Loop"</h1>
    <svg viewBox="0 0 {layout.width} {layout.depth}" role="img" aria-label="Floor plan">
      <Grid layout={layout}/>
      for it in layout.pieces { <PieceShape shown={it}/> }
      if Outcome.of(layout, study.gait) is :planned(found) { <WalkingLoop plan={found}/> }
      for i, station in stations_of(layout) key i { <Spot station={station} number={i + 1}/> }
    </svg>
  </main>
}
