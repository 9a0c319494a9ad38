// The selected piece's name, size, place and standing spot.
import icons { Icon }
import ../rules/geometry { Point }
import ../rules/piece { Piece, Side, Stand }
import ../state/commands
import ../state/edits
import ../state/workspace
import ./entry { NameEntry }
import ./number_entry { MetresEntry }

table side_label(side: Side) -> Str {
  :north => "Above"
  :east  => "To the right"
  :south => "Below"
  :west  => "To the left"
}

pub view Inspector(shown: Piece) {
  <section class="panel fields" aria-label="Selected">
    <NameEntry
      label="Name"
      value={shown.name}
      on.change={edits.change_piece(shown.id, it => Piece { ..it, name: value })}
    />
    <MetresEntry
      label="Width, m"
      amount={shown.width}
      on.entry={edits.change_piece(shown.id, it => Piece { ..it, width: value })}
    />
    <MetresEntry
      label="Depth, m"
      amount={shown.depth}
      on.entry={edits.change_piece(shown.id, it => Piece { ..it, depth: value })}
    />
    <PlaceFields shown={shown}/>
    if shown.tending is some(tending) { <StandFields shown={shown} stand={tending.stand}/> }
    <button on.click={commands.run(:turn)}><Icon name={icons.rotate_cw}/>"Turn"</button>
    <button on.click={commands.run(:remove)}><Icon name={icons.trash_2}/>"Remove"</button>
    if workspace.version == :before and workspace.study.after is not none {
      <button class="whole" on.click={edits.copy_to_after(shown.id)}>
        <Icon name={icons.copy_plus}/>"Copy to After"
      </button>
    }
  </section>
}

// The arrow keys stop at whatever is in the way, so these are the keyboard's way past it.
view PlaceFields(shown: Piece) {
  <MetresEntry
    label="Left edge, m"
    amount={shown.x}
    on.entry={move(shown.id, it => Point { x: value, y: it.y })}
  />
  <MetresEntry
    label="Top edge, m"
    amount={shown.y}
    on.entry={move(shown.id, it => Point { x: it.x, y: value })}
  />
}

view StandFields(shown: Piece, stand: Stand) {
  <label>
    "Operator stands"
    <select
      value={stand.side}
      on.change={edits.change_piece(shown.id, it => it.with_stand(Stand {
        side: value,
        along: it.side_length(value) / 2,
      }))}
    >
      for side in Side.all { <option value={side.name}>{side_label(side)}</option> }
    </select>
  </label>
  <MetresEntry
    label={if stand.side is :north | :south { "From its left, m" } else { "From its top, m" }}
    amount={shown.within_side(stand).along}
    on.entry={edits.change_piece(shown.id, it => it.with_stand(Stand { ..stand, along: value }))}
  />
}

// An edge that's typed past a wall stops at it, as a drag does.
fn move(id: Int, corner: fn(Piece) -> Point) {
  edits.change_piece(id, it => workspace.layout.moved(it, corner(it)))
}
