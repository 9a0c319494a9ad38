// The before-and-after sheet, which is made to be printed and pinned up.
import icons { Icon }
import extra/data_table
import ../rules/changes
import ../rules/comparison { Comparison, Measure }
import ../rules/plan { Outcome }
import ../rules/study { Version }
import ../rules/wording
import ../state/outcomes
import ../state/workspace
import ./combination { CombinationChart, CombinationKey }
import ./floor_plan { FloorPlan }
import ./job_list { JobList }
import ./results { TaktVerdict }
import ./time_bar { TimeBar }

live compared: Comparison? = match (outcomes.before, outcomes.after) {
  (:planned(before), :planned(after)) => Comparison { before, after }
  else => none
}

pub view Sheet() {
  <article class="panel report">
    <header class="row">
      <hgroup><p>"Before and after"</p><h2>{workspace.study.title}</h2></hgroup>
      <button class="primary end" on.click={Window.print()}>
        <Icon name={icons.printer}/>"Print"
      </button>
    </header>
    if @compared is some(it) {
      <ul class="findings">
        <li><Icon name={icons.footprints}/>{it.steps_finding()}</li>
        <li><Icon name={icons.boxes}/>{it.output_finding()}</li>
        <li><Icon name={icons.timer}/>{it.pace_finding()}</li>
      </ul>
    } else {
      <p class="alert warning">"The layouts can be compared once both have a loop."</p>
    }
    <Half version={:before} outcome={outcomes.before}/>
    <Half version={:after} outcome={outcomes.after}/>
    if @compared is some(it) {
      <Measures rows={it.measures(workspace.study.shift_minutes)}/>
    }
    <Notes/>
  </article>
}

view Half(version: Version, outcome: Outcome) {
  <section class="half is-{version.name}">
    <h3>{version.label}</h3>
    <Drawing version={version}/>
    match outcome {
      :planned(found) => {
        <TimeBar
          label={wording.pace_headline(found.ordinary)}
          cycle={found.ordinary.cycle}
          scale={outcomes.time_span}
        />
        <CombinationChart
          lap={found.ordinary}
          span={outcomes.time_span}
          takt={workspace.study.takt}
        />
        <TaktVerdict plan={found}/>
        if found.has_jobs() { <JobList long_cycles={found.long_cycles}/> }
      }
      :stuck(problem) => <p class="worse">{wording.problem_text(problem)}</p>
    }
  </section>
}

// Both floors are drawn to one scale.
view Drawing(version: Version) {
  (before, after) = (workspace.study.before, workspace.study.layout(:after))

  <FloorPlan
    version={version}
    width={max(before.width, after.width)}
    depth={max(before.depth, after.depth)}
    class="floor"
    role="img"
    aria-label="Floor plan, {version.label}"
  />
}

view Measures(rows: List<Measure>) {
  live columns = [
    data_table.column("label", "Measure", sortable: false),
    data_table.column("before", "Before", sortable: false, numeric: true),
    data_table.column("after", "After", sortable: false, numeric: true),
    data_table.column("change", "Change", sortable: false, numeric: true),
  ]
  live table = data_table.table(rows, row => row.label, @columns)

  <data_table.Table table={@table} label="Figures" class="measures" cards={false}>
    view cell(row, field) {
      gain = if field == "change" { row.gain } else { 0 }
      <span class.better={gain > 0} class.worse={gain < 0}>{@table.cell_text(row, field)}</span>
    }
  </data_table.Table>
}

view Notes() {
  current = workspace.study
  lines = changes.between(current.before, outcomes.paired_after)
  plans = [outcomes.before.plan(), outcomes.after.plan()].filter_map(it => it)

  <section class="notes">
    <h3>"What changed"</h3>
    if lines.is_empty() {
      <p>"Nothing yet. Move a machine in After, and it's listed here."</p>
    }
    <ul class="changes">
      for i, line in lines key i { <li>{line}</li> }
    </ul>
    <h3>"How to read it"</h3>
    <CombinationKey/>
    <p class="muted basis">
      "One operator finishes one part each cycle, walking {current.gait.speed} cm a second in steps of {current.gait.step_length} cm. "
      "A shift is {current.shift_minutes} minutes with no stoppages."
    </p>
    if plans.any(it => it.has_jobs()) {
      <p class="muted averages">
        "The charts and bars are of an ordinary cycle. Output and steps are averages, with the jobs. "
        if plans.any(it => it.has_side_trips()) { "A bold dashed line is a side trip for a job." }
      </p>
    }
  </section>
}
