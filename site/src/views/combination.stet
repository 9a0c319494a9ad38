// The standard work combination chart, which has a row for each station and time running across.
import ../rules/cycle { Visit }
import ../rules/plan { Lap }
import ../rules/scales
import ../rules/wording { seconds, tenths }

// In pixels. Times are placed by percentages, so the chart stretches and its text doesn't.
const row_size = 22

// `span` is the time that fills the width.
pub view CombinationChart(lap: Lap, span: Int, takt: Int?, now: F64? = none) {
  count = lap.legs.size
  is_takt_first = takt is some(due) and due < lap.cycle.time

  <div class="combination" style.--row="{row_size}px">
    <ol>
      for i, leg in lap.legs key i { <li>"{leg.station.number} {leg.station.piece.name}"</li> }
    </ol>
    <svg height={count * row_size} role="img" aria-label={summary(lap)}>
      <Axis span={span}/>
      <g class="rows">
        for i, visit in lap.cycle.visits key i {
          <g transform="translate(0 {i * row_size + row_size / 2})">
            <Running
              from={visit.leaves}
              run={lap.legs[i].station.tending.run}
              cycle_time={lap.cycle.time}
              span={span}
            />
            <OperatorLines
              visit={visit}
              span={span}
              drop={if i + 1 < count { row_size } else { -i * row_size }}
            />
          </g>
        }
      </g>
      if takt is some(time) and time <= span {
        <Marker
          class="takt-line"
          label="Takt"
          time={time}
          span={span}
          is_raised={not is_takt_first}
        />
      }
      <Marker
        class="cycle-line"
        label="Cycle"
        time={lap.cycle.time}
        span={span}
        is_raised={is_takt_first}
      />
      if now is some(moment) {
        x = across(moment.to_int_clamped(0, span), span)
        <line class="playhead" x1={x} x2={x} y2="100%"/>
      }
    </svg>
  </div>
}

// This is as tall as the chart, or a drag that cut the loop would make the page scroll under it.
pub view MissingChart(rows: Int) {
  <div class="combination">
    <p class="muted" style.min-height="{rows * row_size}px">
      "The chart is drawn once the operator can walk the whole loop."
    </p>
  </div>
}

pub view CombinationKey() {
  <ul class="key">
    <li class="work">"Hand work"</li>
    <li class="walk">"Walking"</li>
    <li class="wait">"Waiting"</li>
    <li class="run">"Machine running"</li>
  </ul>
}

fn across(time: Int, span: Int) -> Text {
  "{(F64(time) * 100.0 / F64(span)).to_fixed(2).without_trailing_zeros()}%"
}

fn summary(lap: Lap) -> Text {
  List
    .filled_by(lap.legs.size, i => {
      Visit { arrives, starts, leaves, ends } = lap.cycle.visits[i]
      name = lap.legs[i].station.piece.name
      "{name}: wait {seconds(starts - arrives)}, work {seconds(leaves - starts)}, walk {seconds(ends - leaves)}."
    })
    .join(" ")
}

view Axis(span: Int) {
  <g class="axis">
    for time in scales.ticks(span, 7) {
      <line x1={across(time, span)} x2={across(time, span)} y2="100%"/>
      <text x={across(time, span)} y="100%" dy="13">
        "{tenths(time).without_trailing_zeros()} s"
      </text>
    }
  </g>
}

// A label is to the left of its line, so the later one is raised to pass over the earlier's line.
view Marker(label: Str, time: Int, span: Int, is_raised: Bool, ...g) {
  lift = if is_raised { 17 } else { 4 }

  <g class="marker" ...>
    <line x1={across(time, span)} x2={across(time, span)} y1={-lift - 9} y2="100%"/>
    <text x={across(time, span)} dx="-4" y={-lift}>"{label} {seconds(time)}"</text>
  </g>
}

view Stretch(from: Int, to: Int, span: Int, ...line) {
  if from < to {
    <line x1={across(from, span)} x2={across(to, span)} .../>
  }
}

// `drop` is how far down the next station's row is.
view OperatorLines(visit: Visit, span: Int, drop: Int) {
  <Stretch class="walk" from={visit.leaves} to={visit.ends} span={span} y2={drop}/>
  <Stretch class="wait" from={visit.arrives} to={visit.starts} span={span}/>
  <Stretch class="work" from={visit.starts} to={visit.leaves} span={span}/>
}

// A run that goes past the end of the cycle carries on from the start, as it does on a paper chart.
view Running(from: Int, run: Int, cycle_time: Int, span: Int) {
  <Stretch class="run" from={from} to={min(from + run, cycle_time)} span={span}/>
  <Stretch class="run wrapped" from={0} to={from + run - cycle_time} span={span}/>
}
