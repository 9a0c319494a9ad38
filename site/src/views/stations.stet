// The stations in the order that they're visited, with their times.
import extra/sortable { Sortable }
import ../rules/piece { Job, Piece }
import ../rules/plan { Station, stations_of }
import ../state/workspace
import ./entry { Entry }

type HandSeconds = Decimal(1) where 0.1 <= it <= 3600.0
const hand_rule = "Enter from 0.1 to 3600 seconds. Use up to one decimal place."

type RunSeconds = Decimal(1) where 0.0 <= it <= 3600.0
const run_rule = "Enter from 0 to 3600 seconds. Use up to one decimal place."

pub view Stations() {
  live stations = stations_of(workspace.layout)

  fn number_of(station: Station) -> Int {
    (@stations.find_where(it => it.piece.id == station.piece.id) else 0) + 1
  }

  <section class="panel">
    <header>
      <h2>"Order of work"</h2>
      <small tabindex="0" data-tip="The operator unloads, loads and starts it">"Hand, s"</small>
      <small tabindex="0" data-tip="It then runs by itself">"Run, s"</small>
    </header>
    if @stations.is_empty() { <p class="muted">"There are no stations yet."</p> }
    <Sortable
      key={workspace.version}
      class="stations"
      items={@stations}
      id={station => station.piece.id}
      name={station => station.piece.name}
      label="Order of work"
      by_handle_only
      on.move={workspace.change_layout(it => it.reorder(value.id, value.before))}
    >
      view row(station) {
        <StationRow station={station} number={number_of(station)}/>
      }
    </Sortable>
  </section>
}

view StationRow(station: Station, number: Int) {
  (id, name) = (station.piece.id, station.piece.name)

  <div class="station">
    <button
      class="plain name"
      aria-label="Select {name}"
      aria-pressed={id == workspace.selected?.id}
      on.click={workspace.select(id)}
    >
      <b>"{number} "</b>
      <span>{name}</span>
    </button>
    <Entry
      label="Hand time at {name}"
      takes={hand_rule}
      inputmode="decimal"
      value={HandSeconds.units(station.job.hand)}
      on.change={change_job(id, job => Job { ..job, hand: value.units })}
    />
    <Entry
      label="Running time at {name}"
      takes={run_rule}
      inputmode="decimal"
      value={RunSeconds.units(station.job.run)}
      on.change={change_job(id, job => Job { ..job, run: value.units })}
    />
  </div>
}

fn change_job(id: Int, changed: fn(Job) -> Job) {
  workspace.change_piece(id, it => Piece { ..it, job: it.job.map(changed) })
}
