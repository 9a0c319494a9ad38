// The steps that Undo and Redo go through.
import extra/undo
import ../rules/study { Study, Version }

// `changed` is the layout that the step changes. It's none for a shared setting or a replaced
// study.
pub data Step { study: Study, changed: Version? }

// Each study here is kept with the layout that was changed to get it, and `last_changed` is that
// layout for the study that's open.
var steps = undo.History<Step>.new()
var last_changed: Version? = none

pub live can_undo = @steps.can_undo()
pub live can_redo = @steps.can_redo()

pub fn record(was: Study, changed: Version?) {
  @steps.record(Step { study: was, changed: @last_changed })
  @last_changed = changed
}

// Returns the study to go back to, and the layout whose change that takes back.
pub fn step_back(current: Study) -> Step? {
  undone = @last_changed
  var step = Step { study: current, changed: undone }
  if not @steps.undo(edit step) { return none }
  @last_changed = step.changed
  Step { ..step, changed: undone }
}

pub fn step_forward(current: Study) -> Step? {
  var step = Step { study: current, changed: @last_changed }
  if not @steps.redo(edit step) { return none }
  @last_changed = step.changed
  step
}

pub fn clear() { @steps.clear() }
