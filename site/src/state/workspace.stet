// The study that's open, and which of its layouts is being worked on. Every change goes through
// `save`, which makes it one step to undo.
import ../rules/layout as layouts { Layout }
import ../rules/study as studies { Study, Version }
import ./history { Step }
import ./keeping { kept_study }
import ./screens { Screen, first_screen, screen_choice }

live kept = kept_study(on.outside_change: accept_outside_change())
live choice = screen_choice(first_screen(@kept.value))

// The layout in the middle of a drag, which is shown but not saved. Any other change drops it.
pub var draft: Layout? = none

pub live screen = @choice.screen
pub live version = @screen.version
pub live is_unreadable = @kept.is_unreadable

// A change starts from `saved`. The page shows `study` and `layout`, which take in the draft.
pub live saved = @kept.value
pub live study = with_draft(@saved, @version, @draft)
pub live layout = @study.layout(@version)

fn with_draft(take base: Study, target: Version, new: Layout?) -> Study {
  if new is some(it) { base.set_layout(target, it) }
  base
}

pub fn show(chosen: Screen) {
  @draft = none
  @choice.show(chosen)
}

pub fn set_draft(new: Layout?) { @draft = new }

pub fn keep_draft() { save(@study, @version) }

// `changed` is the layout that Undo should show, or none for a shared setting or a replaced study.
pub fn save(new: Study, changed: Version?) {
  @draft = none
  if new == @saved { return }
  @choice.settle()
  history.record(@saved, changed)
  @kept.set(new)
}

pub fn undo() { replay(history.step_back(@saved)) }

pub fn redo() { replay(history.step_forward(@saved)) }

fn replay(found: Step?) {
  @draft = none
  step = found else return

  // The sheet already shows both layouts.
  if @screen != :sheet and step.changed is some(it) {
    show(if it == :before { :before } else { :after })
  }

  @kept.set(step.study)
}

// Another tab has saved the study, and an undo or a drop here would erase its work.
fn accept_outside_change() {
  @draft = none
  history.clear()
  @choice.reconsider(@saved)
}
