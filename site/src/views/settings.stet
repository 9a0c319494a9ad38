// What's true of the whole cell.
import ../state/workspace

type FloorMetres = Decimal(2) where 2.0 <= it <= 30.0, "Enter from 2 to 30 metres."
type SpeedEntry = Decimal(2) where 0.1 <= it <= 3.0, "Enter from 0.1 to 3 metres a second."
type StepMetres = Decimal(2) where 0.2 <= it <= 1.5, "Enter from 0.2 to 1.5 metres."
type ShiftEntry = Int where 1 <= it <= 1440, "Enter from 1 to 1440 minutes."
type TaktSeconds = Decimal(1) where 0.1 <= it <= 3600.0, "Enter from 0.1 to 3600 seconds."

pub view Settings() {
  (study, layout) = (workspace.study, workspace.layout)

  <section class="panel fields" aria-label="The cell">
    <label class="whole">
      "Name of the cell"
      <input
        maxlength="80"
        value={study.title}
        on.change={workspace.change(it => it.title = value)}
      />
    </label>
    <label>
      "Floor width, m"
      <input
        inputmode="decimal"
        value={FloorMetres.units(layout.width)}
        on.change={workspace.change_layout(it => it.resize(value.units, layout.depth))}
      />
    </label>
    <label>
      "Floor depth, m"
      <input
        inputmode="decimal"
        value={FloorMetres.units(layout.depth)}
        on.change={workspace.change_layout(it => it.resize(layout.width, value.units))}
      />
    </label>
    <label>
      "Walking speed, m/s"
      <input
        inputmode="decimal"
        value={SpeedEntry.units(study.gait.speed)}
        on.change={workspace.change(it => it.gait.speed = value.units)}
      />
    </label>
    <label>
      "Step length, m"
      <input
        inputmode="decimal"
        value={StepMetres.units(study.gait.step_length)}
        on.change={workspace.change(it => it.gait.step_length = value.units)}
      />
    </label>
    <label>
      "Shift, minutes"
      <input
        inputmode="numeric"
        value={ShiftEntry(study.shift_minutes)}
        on.change={workspace.change(it => it.shift_minutes = value)}
      />
    </label>
    <label>
      "Takt time, s"
      <input
        inputmode="decimal"
        placeholder="None"
        value={study.takt.map(takt => TaktSeconds.units(takt))}
        on.change={workspace.change(it => it.takt = value?.units)}
      />
    </label>
  </section>
}
