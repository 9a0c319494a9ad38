// The study that's open, and which of its layouts is being worked on. Every change goes through
// `save`, which makes it one step to undo.
import storage
import extra/undo as undoing
import widgets/toasts
import ../rules/copying { UnpairedNamesake }
import ../rules/example
import ../rules/geometry { Point }
import ../rules/layout as layouts { Layout, Refusal }
import ../rules/piece { Piece, Tending }
import ../rules/plan { Outcome }
import ../rules/scales
import ../rules/study as studies { Study, Version }
import ../rules/wording

pub table Screen | label: Str | version: Version {
  before         | "Before"   | :before
  after          | "After"    | :after
  sheet          | "Sheet"    | :after
}

const storage_key = "study"

// A browser that's killed can lose a minute of what's in the usual area, but not of :unsent.
// Earlier versions of the page saved in the usual one, so a study that's there stands in until it's
// changed.
live inherited =
  storage.slot(storage_key, example.begun(), on.outside_change: accept_outside_change())

live saved = storage.slot(
  storage_key,
  @inherited.value,
  area: :unsent,
  on.outside_change: accept_outside_change(),
)

// `changed` is the layout that was changed to get this study. It's none for a shared setting or a
// replaced study.
data Step { study: Study, changed: Version? }

var history = undoing.History<Step>.new()
var last_changed: Version? = none
var selected_id: Int? = none

pub var screen = first_screen(@saved.value)

// After a crash, the latest study only comes back a moment after the page has opened.
var is_opening = true

task finish_opening {
  await sleep(2s)
  @is_opening = false
}

// The layout in the middle of a drag, which is shown but not saved. Any other change drops it.
pub var draft: Layout? = none

live latest = Step { study: @saved.value, changed: @last_changed }

pub live version = @screen.version
pub live study = with_draft(@saved.value, @version, @draft)
pub live layout = @study.layout(@version)
pub live before = Outcome.of(@study.before, @study.gait)
pub live after = Outcome.of(@study.layout(:after), @study.gait)
pub live outcome = if @version == :before { @before } else { @after }
pub live selected: Piece? = if @selected_id is some(id) { @layout.find(id) } else { none }
pub live is_unreadable = @saved.is_unreadable or (@saved.found is none and @inherited.is_unreadable)
pub live can_undo = @history.can_undo()
pub live can_redo = @history.can_redo()

// Both layouts are charted to one scale, so that a shorter cycle looks shorter.
pub live time_span = scales.time_span(max(cycle_time(@before), cycle_time(@after)), @study.takt)

fn cycle_time(of: Outcome) -> Int { of.plan()?.ordinary.cycle.time else 0 }

// Until there's a proposal, today's cell may still be being entered.
fn first_screen(of: Study) -> Screen {
  if of.after is none { :before } else { :after }
}

fn with_draft(take base: Study, target: Version, new: Layout?) -> Study {
  if new is some(it) { base.set_layout(target, it) }
  base
}

// What the browser has kept, whether or not it can be read as a study.
pub fn kept_text() -> Text? {
  Storage.get(:unsent, storage_key) else Storage.get(:local, storage_key)
}

pub fn show(chosen: Screen) {
  @draft = none
  @is_opening = false
  @screen = chosen
}

pub fn select(id: Int?) { @selected_id = id }

pub fn set_draft(new: Layout?) { @draft = new }

fn save(new: Study, changed: Version?) {
  @draft = none
  if new == @saved.value { return }
  @is_opening = false
  @history.record(@latest)
  restore(Step { study: new, changed })
}

fn restore(step: Step) {
  @saved.set(step.study)
  @last_changed = step.changed
}

pub fn replace_study(new: Study) {
  save(new, none)
  select(none)
  show(first_screen(new))
}

pub fn keep_draft() { save(@study, @version) }

pub fn reset_proposal() { save(Study { ..@saved.value, after: none }, :after) }

// This is for what both layouts share.
pub fn change(make_change: fn(edit Study)) {
  var new = copy @saved.value
  make_change(edit new)
  save(new, none)
}

// If the layout refuses the change, the person is told why.
pub fn change_layout(make_change: fn(edit Layout) fails Refusal) {
  var new = @saved.value.layout(@version)
  make_change(edit new) catch refusal { return toasts.show(wording.refusal_text(refusal)) }
  save(with_draft(@saved.value, @version, new), @version)
}

pub fn change_piece(id: Int, changed: fn(Piece) -> Piece) {
  change_layout(it => if it.find(id) is some(found) { it.put(changed(found)) })
}

pub fn change_tending(id: Int, changed: fn(Tending) -> Tending) {
  change_piece(id, it => Piece { ..it, tending: it.tending.map(changed) })
}

// A piece by a wall may have to slide back from it, and then the person is told.
pub fn turn(id: Int) {
  was = @saved.value.layout(@version).find(id) else return
  change_piece(id, it => @layout.moved(it.turned(), Point { x: it.x, y: it.y }))
  now = @saved.value.layout(@version).find(id) else return

  // A turn lengthens it in just one direction.
  slid = (was.x - now.x) + (was.y - now.y)
  if slid > 0 {
    toasts.show("{was.name} slid {wording.whole(slid)} cm to stay on the floor.")
  }
}

// Before is showing, but the step is a change to After.
pub fn copy_to_after(id: Int) {
  original = @saved.value.before.find(id) else return
  var new = copy @saved.value
  copying.to_after(edit new, original) catch reason {
    return toasts.show(match reason {
      Refusal(refusal) => "That doesn't fit in After. {wording.refusal_text(refusal)}"
      UnpairedNamesake(_) => "It isn't clear which {original.name} is which. Give them different names, in Before and in After."
    })
  }

  if new == @saved.value { return toasts.show("After already has that.") }
  save(new, :after)
  toasts.show("Copied {original.name} to After.")
}

pub fn undo() {
  @draft = none
  var step = copy @latest
  if not @history.undo(edit step) { return }
  bring_into_sight(@last_changed)
  restore(step)
}

pub fn redo() {
  @draft = none
  var step = copy @latest
  if not @history.redo(edit step) { return }
  bring_into_sight(step.changed)
  restore(step)
}

// The sheet already shows both layouts.
fn bring_into_sight(changed: Version?) {
  if @screen != :sheet and changed is some(it) {
    show(if it == :before { :before } else { :after })
  }
}

// Another tab has saved the study, and an undo or a drop here would erase its work.
fn accept_outside_change() {
  @draft = none
  @history.clear()
  if @is_opening { @screen = first_screen(@saved.value) }
}
