// The selected piece's name, size, place and standing spot.
import icons { Icon }
import ../rules/geometry { Point }
import ../rules/piece { Piece, Side, Stand, max_name_length }
import ../state/commands
import ../state/edits
import ../state/workspace
import ./entry { Entry, LabeledEntry }

type SizeMetres = Decimal(2) where 0.1 <= it <= 30.0
const size_rule = "Enter from 0.1 to 30 metres. Use up to two decimal places."

type OffsetMetres = Decimal(2) where 0.0 <= it <= 30.0
const offset_rule = "Enter from 0 to 30 metres. Use up to two decimal places."

table side_label(side: Side) -> Str {
  :north => "Above"
  :east  => "To the right"
  :south => "Below"
  :west  => "To the left"
}

pub view Inspector(shown: Piece) {
  <section class="panel fields" aria-label="Selected">
    <label class="whole">
      "Name"
      <Entry
        label="Name"
        takes="Enter 1 to {max_name_length} characters."
        value={shown.name}
        on.change={edits.change_piece(shown.id, it => Piece { ..it, name: value })}
      />
    </label>
    <LabeledEntry
      label="Width, m"
      takes={size_rule}
      inputmode="decimal"
      value={SizeMetres.units(shown.width)}
      on.change={edits.change_piece(shown.id, it => Piece { ..it, width: value.units })}
    />
    <LabeledEntry
      label="Depth, m"
      takes={size_rule}
      inputmode="decimal"
      value={SizeMetres.units(shown.depth)}
      on.change={edits.change_piece(shown.id, it => Piece { ..it, depth: value.units })}
    />
    <PlaceFields shown={shown}/>
    if shown.tending is some(tending) { <StandFields shown={shown} stand={tending.stand}/> }
    <button on.click={commands.run(:turn)}><Icon name={icons.rotate_cw}/>"Turn"</button>
    <button on.click={commands.run(:remove)}><Icon name={icons.trash_2}/>"Remove"</button>
    if workspace.version == :before and workspace.study.after is not none {
      <button class="whole" on.click={edits.copy_to_after(shown.id)}>
        <Icon name={icons.copy_plus}/>"Copy to After"
      </button>
    }
  </section>
}

// The arrow keys stop at whatever is in the way, so these are the keyboard's way past it.
view PlaceFields(shown: Piece) {
  <LabeledEntry
    label="Left edge, m"
    takes={offset_rule}
    inputmode="decimal"
    value={OffsetMetres.units(shown.x)}
    on.change={move(shown.id, it => Point { x: value.units, y: it.y })}
  />
  <LabeledEntry
    label="Top edge, m"
    takes={offset_rule}
    inputmode="decimal"
    value={OffsetMetres.units(shown.y)}
    on.change={move(shown.id, it => Point { x: it.x, y: value.units })}
  />
}

view StandFields(shown: Piece, stand: Stand) {
  <label>
    "Operator stands"
    <select
      value={stand.side}
      on.change={edits.change_piece(shown.id, it => it.with_stand(Stand {
        side: value,
        along: it.side_length(value) / 2,
      }))}
    >
      for side in Side.all { <option value={side.name}>{side_label(side)}</option> }
    </select>
  </label>
  <LabeledEntry
    label={if stand.side is :north | :south { "From its left, m" } else { "From its top, m" }}
    takes={offset_rule}
    inputmode="decimal"
    value={OffsetMetres.units(shown.within_side(stand).along)}
    on.change={edits.change_piece(shown.id, it => it.with_stand(Stand {
      ..stand,
      along: value.units,
    }))}
  />
}

// An edge that's typed past a wall stops at it, as a drag does.
fn move(id: Int, corner: fn(Piece) -> Point) {
  edits.change_piece(id, it => workspace.layout.moved(it, corner(it)))
}
