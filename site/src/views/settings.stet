// What's true of the whole cell.
import ../state/edits
import ../state/workspace
import ./entry { LabeledEntry }
import ./text_field { TextField }

type FloorMetres = Decimal(2) where 2.0 <= it <= 30.0
const floor_rule = "Enter from 2 to 30 metres. Use up to two decimal places."

type SpeedEntry = Decimal(2) where 0.1 <= it <= 3.0
const speed_rule = "Enter from 0.1 to 3 metres a second. Use up to two decimal places."

type StepMetres = Decimal(2) where 0.2 <= it <= 1.5
const step_rule = "Enter from 0.2 to 1.5 metres. Use up to two decimal places."

type ShiftEntry = Int where 1 <= it <= 1440
const shift_rule = "Enter from 1 to 1440 minutes. Use a whole number."

type TaktSeconds = Decimal(1) where 0.1 <= it <= 3600.0
const takt_rule = "Enter from 0.1 to 3600 seconds. Use up to one decimal place."

pub view Settings() {
  (study, layout) = (workspace.study, workspace.layout)

  <section class="panel fields" aria-label="The cell">
    <label class="whole">
      "Name of the cell"
      <TextField
        maxlength="80"
        value={study.title}
        on.change={edits.change_settings(it => it.title = value)}
      />
    </label>
    <LabeledEntry
      label="Floor width, m"
      takes={floor_rule}
      inputmode="decimal"
      value={FloorMetres.units(layout.width)}
      on.change={edits.change_layout(it => it.resize(value.units, layout.depth))}
    />
    <LabeledEntry
      label="Floor depth, m"
      takes={floor_rule}
      inputmode="decimal"
      value={FloorMetres.units(layout.depth)}
      on.change={edits.change_layout(it => it.resize(layout.width, value.units))}
    />
    <LabeledEntry
      label="Walking speed, m/s"
      takes={speed_rule}
      inputmode="decimal"
      value={SpeedEntry.units(study.gait.speed)}
      on.change={edits.change_settings(it => it.gait.speed = value.units)}
    />
    <LabeledEntry
      label="Step length, m"
      takes={step_rule}
      inputmode="decimal"
      value={StepMetres.units(study.gait.step_length)}
      on.change={edits.change_settings(it => it.gait.step_length = value.units)}
    />
    <LabeledEntry
      label="Shift, minutes"
      takes={shift_rule}
      inputmode="numeric"
      value={ShiftEntry(study.shift_minutes)}
      on.change={edits.change_settings(it => it.shift_minutes = value)}
    />
    <LabeledEntry
      label="Takt time, s"
      takes={takt_rule}
      is_optional
      inputmode="decimal"
      placeholder="None"
      value={study.takt.map(takt => TaktSeconds.units(takt))}
      on.change={edits.change_settings(it => it.takt = value?.units)}
    />
  </section>
}
