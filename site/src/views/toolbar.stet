// The buttons above the floor.
import icons { Icon }
import widgets/menus
import ../rules/adding
import ../rules/piece { Kind }
import ../state/workspace
import ./floor_parts { KindIcon }
import ./playback { PlayerControls }

pub view Toolbar() {
  <div class="row">
    <menus.Menu class="primary" popup_label="Things to add">
      view label() { <Icon name={icons.plus}/>"Add" }
      for kind in Kind.all {
        <menus.MenuItem on.click={add(kind)}><KindIcon kind={kind}/>{kind.label}</menus.MenuItem>
      }
    </menus.Menu>
    if workspace.version == :after {
      <button
        class="icon"
        aria-label="Reset to Before"
        data-tip="Reset to Before"
        disabled={workspace.study.after is none}
        on.click={workspace.change(it => it.after = none)}
      >
        <Icon name={icons.history}/>
      </button>
    }
    <PlayerControls plan={workspace.outcome.plan()}/>
  </div>
}

fn add(kind: Kind) {
  id = adding.unused_id(workspace.study)
  workspace.change_layout(it => adding.add(edit it, id, kind))
  workspace.select(id)
}
