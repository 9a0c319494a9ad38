// Surveys the floor for the selected piece, a little each frame so that dragging stays smooth.
import ../rules/piece { Piece }
import ../rules/survey { Trial }
import ./outcomes
import ./selection
import ./workspace

// The work of a trial goes roughly by the cube of the number of pieces.
const work_per_frame = 30_000

var trials = List<Trial>()
pub var is_searching = false

pub live better: List<Trial> = if outcomes.current is :planned(found) {
  survey.better_than(found, @trials)
} else {
  []
}

live selected_id = selection.piece?.id

// All that the survey depends on. That leaves out where the selected piece is now, so one survey
// serves for a whole drag.
live question = (
  workspace.layout.pieces.map(it => if it.id == @selected_id {
    Piece { ..it, x: 0, y: 0 }
  } else {
    it
  }),
  workspace.layout.width,
  workspace.layout.depth,
  workspace.study.gait,
)

task search {
  restart on @selected_id, @question

  @trials = []
  moving = selection.piece else return
  (floor, gait) = (workspace.layout, workspace.study.gait)
  @is_searching = true
  for batch in survey.places(floor, moving)
      .chunks(max(1, work_per_frame / floor.pieces.size.pow(3))) {
    _ = await Window.next_frame()
    @trials.append(batch.filter_map(it => survey.try_place(floor, gait, it)))
  }

  @is_searching = false
}
