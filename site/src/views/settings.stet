// What's true of the whole cell.
import ../state/edits
import ../state/workspace
import ./number_entry { MetresEntry, OptionalSecondsEntry, WholeEntry }
import ./text_field { TextField }

pub view Settings() {
  (study, layout) = (workspace.study, workspace.layout)

  <section class="panel fields" aria-label="The cell">
    <label class="whole">
      "Name of the cell"
      <TextField
        maxlength="80"
        value={study.title}
        on.change={edits.change_settings(it => it.title = value)}
      />
    </label>
    <MetresEntry
      label="Floor width, m"
      amount={layout.width}
      on.entry={edits.change_layout(it => it.resize(value, layout.depth))}
    />
    <MetresEntry
      label="Floor depth, m"
      amount={layout.depth}
      on.entry={edits.change_layout(it => it.resize(layout.width, value))}
    />
    <MetresEntry
      label="Walking speed, m/s"
      unit="metres a second"
      amount={study.gait.speed}
      on.entry={edits.change_settings(it => it.gait.speed = value)}
    />
    <MetresEntry
      label="Step length, m"
      amount={study.gait.step_length}
      on.entry={edits.change_settings(it => it.gait.step_length = value)}
    />
    <WholeEntry
      label="Shift, minutes"
      unit="minutes"
      amount={study.shift_minutes}
      on.entry={edits.change_settings(it => it.shift_minutes = value)}
    />
    <OptionalSecondsEntry
      label="Takt time, s"
      amount={study.takt}
      on.entry={edits.change_settings(it => it.takt = value)}
    />
  </section>
}
