// A graph of output against walking, for the times that have been entered. Without jobs, it's flat
// wherever a machine sets the pace, which shows at a glance whether the next move is worth making.
import ../rules/jobs { average_with, least_average }
import ../rules/plan { Plan, hourly_output }
import ../rules/scales
import ../rules/wording { tenths }

const width = 240.0
const height = 120.0
const samples = 32

// `span` is the most walking that the graph covers, and `least` the shortest average cycle.
data Graph { plan: Plan, span: Int, least: Int }

// The least walking that leaves no time to wait.
fn Graph.knee(self) -> Int {
  max(0, @plan.ordinary.cycle.machine_limit - @plan.ordinary.cycle.work)
}

fn Graph.x(self, walking: Int) -> F64 { F64(walking) * width / F64(@span) }

// The top is the most that these times allow, and the bottom is no output at all.
fn Graph.y(self, walking: Int) -> F64 {
  height - height * F64(@least) / F64(average_with(@plan, walking))
}

fn Graph.curve(self, from: Int, to: Int) -> Text {
  walks = List.filled_by(samples + 1, i => from + (to - from) * i / samples)
  walks.map(walking => "{@x(walking).to_fixed(1)},{@y(walking).to_fixed(1)}").join(" ")
}

pub view Payoff(plan: Plan, baseline: Plan?) {
  cycle = plan.ordinary.cycle
  old_walking = baseline?.ordinary.cycle.walking
  farthest = max(max(cycle.walking, old_walking else 0), cycle.machine_limit - cycle.work)
  graph = Graph { plan, span: (farthest / 100 + 2) * 100, least: least_average(plan) }
  knee = graph.x(graph.knee())
  most = tenths(hourly_output(graph.least))
  highest = tenths(hourly_output(average_with(plan, 0)))

  <section class="panel payoff">
    <h2>"Will less walking raise output?"</h2>
    <svg
      viewBox="-12 -26 268 180"
      role="img"
      aria-label="Output against walking. It levels off at {highest} parts an hour."
    >
      <g class="wait">
        if plan.has_jobs() {
          <Slope graph={graph} from={0} to={graph.knee()}/>
        } else {
          <rect class="zone" width={knee} height={height}/>
          <line class="curve" x2={knee}/>
        }
      </g>
      <g class="work"><Slope graph={graph} from={graph.knee()} to={graph.span}/></g>
      <text class="ceiling" y="-12">"No layout beats {most} parts an hour"</text>
      <Axis graph={graph}/>
      // If the times have been changed, Before may not be on this curve.
      if old_walking is some(walking)
          and walking != cycle.walking
          and baseline?.average.time == average_with(plan, walking) {
        <Dot class="was" graph={graph} walking={walking} label="Before" drop={36}/>
      }
      <Dot class="now" graph={graph} walking={cycle.walking} label="Now" drop={18}/>
    </svg>
    <ul class="key">
      <li class="wait">"A machine's pace"</li><li class="work">"The operator's pace"</li>
    </ul>
  </section>
}

view Slope(graph: Graph, from: Int, to: Int) {
  points = graph.curve(from, to)

  <polygon class="zone" points="{points} {graph.x(to)},{height} {graph.x(from)},{height}"/>
  <polyline class="curve" points={points}/>
}

view Axis(graph: Graph) {
  for walking in scales.ticks(graph.span, 5) {
    <text x={graph.x(walking)} y={height + 13.0}>{walking / 10}</text>
  }
  <text x={width / 2.0} y={height + 28.0}>
    "Seconds of walking in {if graph.plan.has_jobs() { "an ordinary" } else { "a" }} cycle"
  </text>
}

view Dot(graph: Graph, walking: Int, label: Str, drop: Int, ...g) {
  <g transform="translate({graph.x(walking).to_fixed(1)} {graph.y(walking).to_fixed(1)})" ...>
    <line class="leader" y2={drop - 11}/>
    <circle r="5"/>
    <text y={drop}>{label}</text>
  </g>
}
