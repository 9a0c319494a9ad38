// What the layout on the floor comes to, beside what it was before.
import icons { Icon }
import ../rules/comparison { Measure }
import ../rules/cycle { Cycle }
import ../rules/plan { Plan, hourly_output }
import ../rules/wording { seconds, tenths }
import ../state/outcomes
import ../state/workspace
import ./job_list { JobList }
import ./payoff { Payoff }
import ./time_bar { TimeBar }

pub view Results() {
  <aside class="results" aria-label="Results">
    match outcomes.current {
      :planned(found) => {
        baseline = if workspace.version == :after { outcomes.before.plan() } else { none }
        <Verdict plan={found}/>
        <Figures plan={found} baseline={baseline}/>
        if found.has_jobs() {
          <section class="panel stack">
            <h2>"Occasional jobs"</h2>
            <JobList long_cycles={found.long_cycles}/>
          </section>
        }
        <Payoff plan={found} baseline={baseline}/>
      }
      :stuck(problem) => {
        <section class="verdict work" class.wait={problem is not :no_stations} role="status">
          <h2><Icon name={icons.route_off}/>"There's no loop yet"</h2>
          <p>{wording.problem_text(problem)}</p>
        </section>
      }
    }
  </aside>
}

view Verdict(plan: Plan) {
  is_operator = plan.ordinary.cycle.pace == :operator

  <section class="verdict" class.work={is_operator} class.wait={not is_operator}>
    <h2 aria-live="polite">
      <Icon name={if is_operator { icons.footprints } else { icons.hourglass }}/>
      {wording.pace_headline(plan.ordinary)}
    </h2>
    <p>{wording.pace_advice(plan)}</p>
  </section>
}

view Figures(plan: Plan, baseline: Plan?) {
  cycle = plan.ordinary.cycle
  old_cycle: read Cycle? = baseline?.ordinary.cycle
  time = plan.average.time
  old_time = baseline?.average.time
  has_jobs = plan.has_jobs() or (baseline?.has_jobs() else false)
  scale = max(cycle.time, old_cycle?.time else 0)

  <section class="panel stack">
    <dl class="figures" class.paired={has_jobs}>
      <Figure label="Cycle" now={cycle.time} was={old_cycle?.time} format={seconds}/>
      if has_jobs {
        <Figure label="Average cycle" now={time} was={old_time} format={seconds}/>
      }
      <Figure
        label="Parts an hour"
        now={hourly_output(time)}
        was={old_time.map(hourly_output)}
        format={tenths}
        is_more_better
      />
      <Figure
        label="Steps a cycle"
        now={plan.average.steps}
        was={baseline?.average.steps}
        format={wording.whole}
      />
    </dl>
    if old_cycle is some(before) {
      <TimeBar label="Before" cycle={before} scale={scale}/>
    }
    <TimeBar label={workspace.version.label} cycle={cycle} scale={scale}/>
    <TaktVerdict plan={plan}/>
  </section>
}

// It goes by the average, which can miss a takt time that the charted cycle is inside.
pub view TaktVerdict(plan: Plan) {
  takt = workspace.study.takt else return
  time = plan.average.time

  <p class="status takt" class.success={time <= takt} class.warning={time > takt}>
    {wording.takt_verdict(time, takt)}
  </p>
}

view Figure(
  label: Str,
  now: Int,
  was: Int?,
  format: fn(Int) -> Text,
  is_more_better: Bool = false,
) {
  <div>
    <dt>{label}</dt>
    <dd class="amount">{format(now)}</dd>
    if was is some(earlier) {
      measure = Measure(label, earlier, now, format, is_more_better: is_more_better)
      <dd class="change" class.better={measure.gain > 0} class.worse={measure.gain < 0}>
        {measure.change}
      </dd>
    }
  </div>
}
