// The stations in the order that they're visited, with their times.
import extra/sortable { Sortable }
import ../rules/piece { Tending }
import ../rules/plan { Station, stations_of }
import ../rules/wording { whole }
import ../state/edits
import ../state/selection
import ../state/workspace
import ./entry { Entry }

type HandSeconds = Decimal(1) where 0.1 <= it <= 3600.0
const hand_rule = "Enter from 0.1 to 3600 seconds. Use up to one decimal place."

type RunSeconds = Decimal(1) where 0.0 <= it <= 3600.0
const run_rule = "Enter from 0 to 3600 seconds. Use up to one decimal place."

pub view Stations() {
  live stations = stations_of(workspace.layout)

  <section class="panel">
    <header>
      <h2>"Order of work"</h2>
      <small tabindex="0" data-tip="The operator unloads, loads and starts it">"Hand, s"</small>
      <small tabindex="0" data-tip="It then runs by itself">"Run, s"</small>
    </header>
    if @stations.is_empty() { <p class="muted">"There are no stations yet."</p> }
    <Sortable
      key={workspace.version}
      class="stations"
      items={@stations}
      id={station => station.piece.id}
      name={station => station.piece.name}
      label="Order of work"
      by_handle_only
      on.move={edits.change_layout(it => it.reorder(value.id, value.before))}
    >
      view row(station) {
        <StationRow station={station}/>
      }
    </Sortable>
  </section>
}

view StationRow(station: Station) {
  (id, name) = (station.piece.id, station.piece.name)

  <div class="station" class.unused={station.is_job_only()}>
    <button
      class="plain name"
      aria-label="Select {name}"
      aria-pressed={id == selection.piece?.id}
      on.click={selection.select(id)}
    >
      <b>"{station.number} "</b>
      <span>{name}</span>
    </button>
    <Entry
      label="Hand time at {name}"
      takes={hand_rule}
      inputmode="decimal"
      value={HandSeconds.units(station.tending.hand)}
      on.change={edits.change_tending(id, it => Tending { ..it, hand: value.units })}
    />
    <Entry
      label="Running time at {name}"
      takes={run_rule}
      inputmode="decimal"
      value={RunSeconds.units(station.tending.run)}
      on.change={edits.change_tending(id, it => Tending { ..it, run: value.units })}
    />
    if station.tending.job is some(job) {
      <small class="job muted">
        "{job.name}, once in {whole(job.once_in)}"
        if job.is_job_only { ". Job only, so these times are unused." }
      </small>
    }
  </div>
}
