// The stations in the order that they're visited, with their times.
import extra/sortable { Sortable }
import ../rules/piece { Tending }
import ../rules/plan { Station, stations_of }
import ../rules/wording { whole }
import ../state/edits
import ../state/selection
import ../state/workspace
import ./number_entry { SecondsEntry }

pub view Stations() {
  live stations = stations_of(workspace.layout)

  <section class="panel">
    <header>
      <h2>"Order of work"</h2>
      <small tabindex="0" data-tip="The operator unloads, loads and starts it">"Hand, s"</small>
      <small tabindex="0" data-tip="It then runs by itself">"Run, s"</small>
    </header>
    if @stations.is_empty() { <p class="muted">"There are no stations yet."</p> }
    <Sortable
      key={workspace.version}
      class="stations"
      items={@stations}
      id={station => station.piece.id}
      name={station => station.piece.name}
      label="Order of work"
      by_handle_only
      on.move={edits.change_layout(it => it.reorder(value.id, value.before))}
    >
      view row(station) {
        <StationRow station={station}/>
      }
    </Sortable>
  </section>
}

view StationRow(station: Station) {
  (id, name) = (station.piece.id, station.piece.name)

  <div class="station" class.unused={station.is_job_only()}>
    <button
      class="plain name"
      aria-label="Select {name}"
      aria-pressed={id == selection.piece?.id}
      on.click={selection.select(id)}
    >
      <b>"{station.number} "</b>
      <span>{name}</span>
    </button>
    <SecondsEntry
      label="Hand time at {name}"
      is_bare
      amount={station.tending.hand}
      on.entry={edits.change_tending(id, it => Tending { ..it, hand: value })}
    />
    <SecondsEntry
      label="Running time at {name}"
      is_bare
      amount={station.tending.run}
      on.entry={edits.change_tending(id, it => Tending { ..it, run: value })}
    />
    if station.tending.job is some(job) {
      <small class="job muted">
        "{job.name}, once in {whole(job.once_in)}"
        if job.is_job_only { ". Job only, so these times are unused." }
      </small>
    }
  </div>
}
