// The buttons above the floor.
import icons { Icon }
import widgets/dialog
import widgets/menus
import ../rules/adding
import ../rules/piece { Kind }
import ../state/edits
import ../state/outcomes
import ../state/selection
import ../state/workspace
import ./floor_parts { KindIcon }
import ./playback { PlayerControls }

pub view Toolbar() {
  <div class="row">
    <menus.Menu class="primary" popup_label="Things to add">
      view label() { <Icon name={icons.plus}/>"Add" }
      for kind in Kind.all {
        <menus.MenuItem on.click={add(kind)}><KindIcon kind={kind}/>{kind.label}</menus.MenuItem>
      }
    </menus.Menu>
    if workspace.version == :after {
      <button
        class="icon"
        aria-label="Reset to Before"
        data-tip="Reset to Before"
        disabled={workspace.study.after is none}
        on.click={reset()}
      >
        <Icon name={icons.history}/>
      </button>
    }
    <PlayerControls lap={outcomes.current.plan()?.ordinary}/>
  </div>
}

fn add(kind: Kind) {
  id = adding.unused_id(workspace.study)
  edits.change_layout(it => adding.add(edit it, id, kind))
  selection.select(id)
}

// Undo brings the proposal back, but only until the page is closed, so it's worth asking.
action reset() {
  skip if running

  detail = "After will be the same as Before again, and every change that you made in it will go."
  if await dialog.confirm("Drop this proposal?", detail: detail, accept: "Reset") {
    edits.reset_proposal()
  }
}
