// The selected station's occasional job.
import icons { Icon }
import ../rules/piece { Job, Piece, Tending, max_name_length }
import ../state/edits
import ./entry { Entry, LabeledEntry }

type JobSeconds = Decimal(1) where 0.0 <= it <= 3600.0
const time_rule = "Enter from 0 to 3600 seconds. Use up to one decimal place."

type CyclesEntry = Int where 2 <= it <= 1000
const cycles_rule = "Enter from 2 to 1000 cycles. Use a whole number."

pub view JobFields(shown: Piece) {
  own = shown.tending else return

  <section class="panel fields" aria-label="Occasional job" tabindex="-1">
    if own.job is some(job) {
      <Fields id={shown.id} job={job}/>
    } else {
      <button class="whole" on.click={add(shown.id)}>
        <Icon name={icons.plus}/>"Add an occasional job"
      </button>
    }
  </section>
}

view Fields(id: Int, job: Job) {
  <label class="whole">
    "Job name"
    <Entry
      id="job-name"
      label="Job name"
      takes="Enter 1 to {max_name_length} characters."
      value={job.name}
      on.change={change(id, it => Job { ..it, name: value })}
    />
  </label>
  <LabeledEntry
    label="Job's hand time, s"
    takes={time_rule}
    inputmode="decimal"
    value={JobSeconds.units(job.hand)}
    on.change={change(id, it => Job { ..it, hand: value.units })}
  />
  <div class.unused={job.is_job_only}>
    <LabeledEntry
      label="Job's running time, s"
      takes={time_rule}
      inputmode="decimal"
      value={JobSeconds.units(job.run)}
      on.change={change(id, it => Job { ..it, run: value.units })}
    />
    if job.is_job_only { <small class="muted">"Unused"</small> }
  </div>
  <LabeledEntry
    label="Once in, cycles"
    takes={cycles_rule}
    inputmode="numeric"
    value={CyclesEntry(job.once_in)}
    on.change={change(id, it => Job { ..it, once_in: value })}
  />
  <label class="mark">
    <input
      type="checkbox"
      data-tip="Ordinary cycles pass this station by"
      checked={job.is_job_only}
      on.change={change(id, it => Job { ..it, is_job_only: checked })}
    />
    "Job only"
  </label>
  <button class="whole" on.click={edits.change_tending(id, it => Tending { ..it, job: none })}>
    <Icon name={icons.x}/>"Remove the job"
  </button>
}

action add(id: Int) {
  restart if running

  new = Job { name: "Occasional job", once_in: 10 }
  edits.change_tending(id, it => Tending { ..it, job: new })
  await next_draw()
  Window.focus("job-name")
}

fn change(id: Int, changed: fn(Job) -> Job) {
  edits.change_tending(id, it => Tending { ..it, job: it.job.map(changed) })
}
