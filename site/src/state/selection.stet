// The piece that's selected. It stays so from one layout to the other, if both have it.
import ../rules/piece { Piece }
import ./workspace

var selected_id: Int? = none

pub live piece: Piece? = if @selected_id is some(id) { workspace.layout.find(id) } else { none }

pub fn select(id: Int?) { @selected_id = id }
