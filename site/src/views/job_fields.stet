// The selected station's occasional job.
import icons { Icon }
import ../rules/piece { Job, Piece, Tending }
import ../state/edits
import ./entry { NameEntry }
import ./number_entry { SecondsEntry, WholeEntry }

pub view JobFields(shown: Piece) {
  own = shown.tending else return

  <section class="panel fields" aria-label="Occasional job" tabindex="-1">
    if own.job is some(job) {
      <Fields id={shown.id} job={job}/>
    } else {
      <button class="whole" on.click={add(shown.id)}>
        <Icon name={icons.plus}/>"Add an occasional job"
      </button>
    }
  </section>
}

view Fields(id: Int, job: Job) {
  <NameEntry
    id="job-name"
    label="Job name"
    value={job.name}
    on.change={change(id, it => Job { ..it, name: value })}
  />
  <SecondsEntry
    label="Job's hand time, s"
    amount={job.hand}
    on.entry={change(id, it => Job { ..it, hand: value })}
  />
  <div class.unused={job.is_job_only}>
    <SecondsEntry
      label="Job's running time, s"
      amount={job.run}
      on.entry={change(id, it => Job { ..it, run: value })}
    />
    if job.is_job_only { <small class="muted">"Unused"</small> }
  </div>
  <WholeEntry
    label="Once in, cycles"
    unit="cycles"
    amount={job.once_in}
    on.entry={change(id, it => Job { ..it, once_in: value })}
  />
  <label class="mark">
    <input
      type="checkbox"
      data-tip="Ordinary cycles pass this station by"
      checked={job.is_job_only}
      on.change={change(id, it => Job { ..it, is_job_only: checked })}
    />
    "Job only"
  </label>
  <button class="whole" on.click={edits.change_tending(id, it => Tending { ..it, job: none })}>
    <Icon name={icons.x}/>"Remove the job"
  </button>
}

action add(id: Int) {
  restart if running

  new = Job { name: "Occasional job", once_in: 10 }
  edits.change_tending(id, it => Tending { ..it, job: new })
  await next_draw()
  Window.focus("job-name")
}

fn change(id: Int, changed: fn(Job) -> Job) {
  edits.change_tending(id, it => Tending { ..it, job: it.job.map(changed) })
}
