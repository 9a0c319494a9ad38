// What the keys do.
import widgets/shortcuts { Command }
import ../rules/piece { grid }
import ./dragging
import ./edits
import ./selection
import ./workspace

pub type Action = undo | redo | let_go | nudge(dx: Int, dy: Int) | turn | remove

pub const anywhere: List<Command<Action>> = [
  Command { id: :undo, label: "Undo", keys: "mod+z" },
  Command { id: :redo, label: "Redo", keys: "mod+shift+z" },
  Command { id: :let_go, label: "Cancel a drag, or select nothing", keys: "escape" },
]

pub const on_the_floor: List<Command<Action>> = [
  Command { id: :nudge(-grid, 0), label: "Move 10 cm left", keys: "left" },
  Command { id: :nudge(grid, 0), label: "Move 10 cm right", keys: "right" },
  Command { id: :nudge(0, -grid), label: "Move 10 cm up", keys: "up" },
  Command { id: :nudge(0, grid), label: "Move 10 cm down", keys: "down" },
  Command { id: :turn, label: "Turn", keys: "r" },
  Command { id: :remove, label: "Remove", keys: "delete" },
]

pub fn run(chosen: Action) {
  match (chosen, selection.piece?.id) {
    (:undo, _) => if dragging.is_active { dragging.cancel() } else { workspace.undo() }
    (:redo, _) => workspace.redo()
    (:let_go, _) => if dragging.is_active { dragging.cancel() } else { selection.select(none) }
    (_, none) => {}
    (:nudge(dx, dy), some(id)) => edits.change_piece(id, it => dragging.shifted(it, :body, dx, dy))
    (:turn, some(id)) => edits.turn(id)
    (:remove, some(id)) => edits.change_layout(it => it.remove(id))
  }
}
