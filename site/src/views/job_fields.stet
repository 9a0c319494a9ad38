// The selected station's occasional job.
import icons { Icon }
import ../rules/piece { Job, Occasional, Piece, max_name_length }
import ../state/workspace
import ./entry { Entry, LabeledEntry }

type JobSeconds = Decimal(1) where 0.0 <= it <= 3600.0
const time_rule = "Enter from 0 to 3600 seconds. Use up to one decimal place."

type CyclesEntry = Int where 2 <= it <= 1000
const cycles_rule = "Enter from 2 to 1000 cycles. Use a whole number."

pub view JobFields(shown: Piece) {
  own = shown.job else return

  <section class="panel fields" aria-label="Occasional job" tabindex="-1">
    if own.occasional is some(job) {
      <Fields id={shown.id} job={job}/>
    } else {
      <button class="whole" on.click={add(shown.id)}>
        <Icon name={icons.plus}/>"Add an occasional job"
      </button>
    }
  </section>
}

view Fields(id: Int, job: Occasional) {
  <label class="whole">
    "Job name"
    <Entry
      id="job-name"
      label="Job name"
      takes="Enter 1 to {max_name_length} characters."
      value={job.name}
      on.change={change(id, it => Occasional { ..it, name: value })}
    />
  </label>
  <LabeledEntry
    label="Job's hand time, s"
    takes={time_rule}
    inputmode="decimal"
    value={JobSeconds.units(job.hand)}
    on.change={change(id, it => Occasional { ..it, hand: value.units })}
  />
  <div class.unused={job.is_job_only}>
    <LabeledEntry
      label="Job's running time, s"
      takes={time_rule}
      inputmode="decimal"
      value={JobSeconds.units(job.run)}
      on.change={change(id, it => Occasional { ..it, run: value.units })}
    />
    if job.is_job_only { <small class="muted">"Unused"</small> }
  </div>
  <LabeledEntry
    label="Once in, cycles"
    takes={cycles_rule}
    inputmode="numeric"
    value={CyclesEntry(job.once_in)}
    on.change={change(id, it => Occasional { ..it, once_in: value })}
  />
  <label class="mark">
    <input
      type="checkbox"
      data-tip="Ordinary cycles pass this station by"
      checked={job.is_job_only}
      on.change={change(id, it => Occasional { ..it, is_job_only: checked })}
    />
    "Job only"
  </label>
  <button class="whole" on.click={workspace.change_job(id, it => Job { ..it, occasional: none })}>
    <Icon name={icons.x}/>"Remove the job"
  </button>
}

action add(id: Int) {
  restart if running

  new = Occasional { name: "Occasional job", once_in: 10 }
  workspace.change_job(id, it => Job { ..it, occasional: new })
  await next_draw()
  Window.focus("job-name")
}

fn change(id: Int, changed: fn(Occasional) -> Occasional) {
  workspace.change_job(id, it => Job { ..it, occasional: it.occasional.map(changed) })
}
