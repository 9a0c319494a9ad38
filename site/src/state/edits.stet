// The changes that the page's controls make to the study. Each is one step to undo, or else is
// refused, and the person is told why.
import widgets/toasts
import ../rules/copying { UnpairedNamesake }
import ../rules/layout { Layout, Refusal }
import ../rules/piece { Piece, Tending }
import ../rules/study { Study }
import ../rules/wording
import ./screens { first_screen }
import ./selection
import ./workspace

pub fn replace_study(new: Study) {
  workspace.save(new, none)
  selection.select(none)
  workspace.show(first_screen(new))
}

pub fn reset_proposal() {
  workspace.save(Study { ..workspace.saved, after: none }, :after)
}

// This is for what both layouts share.
pub fn change_settings(make_change: fn(edit Study)) {
  var new = copy workspace.saved
  make_change(edit new)
  workspace.save(new, none)
}

pub fn change_layout(make_change: fn(edit Layout) fails Refusal) {
  var new = copy workspace.saved, floor = new.layout(workspace.version)
  make_change(edit floor) catch refusal { return toasts.show(wording.refusal_text(refusal)) }
  new.set_layout(workspace.version, floor)
  workspace.save(new, workspace.version)
}

pub fn change_piece(id: Int, changed: fn(Piece) -> Piece) {
  change_layout(it => if it.find(id) is some(found) { it.put(changed(found)) })
}

pub fn change_tending(id: Int, changed: fn(Tending) -> Tending) {
  change_piece(id, it => Piece { ..it, tending: it.tending.map(changed) })
}

pub fn turn(id: Int) {
  change_layout(it => if it.find(id) is some(found) {
    slid = it.turn(found)
    if slid > 0 { toasts.show(wording.slide_text(found.name, slid)) }
  })
}

// Before is showing, but the step is a change to After.
pub fn copy_to_after(id: Int) {
  original = workspace.saved.before.find(id) else return
  var new = copy workspace.saved
  copying.to_after(edit new, original) catch reason {
    return toasts.show(match reason {
      Refusal(refusal) => wording.misfit_text(refusal)
      UnpairedNamesake(_) => wording.namesake_text(original.name)
    })
  }

  if new == workspace.saved { return toasts.show(wording.nothing_to_copy) }
  workspace.save(new, :after)
  toasts.show(wording.copied_text(original.name))
}
