// Starting another study, and passing one between members as a file.
import browser
import icons { Icon }
import json
import uploads
import widgets/dialog
import widgets/menus
import widgets/toasts
import ../rules/example
import ../rules/study { Study }
import ../state/edits
import ../state/keeping
import ../state/workspace

// The largest study is a small part of this.
const max_file_size = 1_000_000

pub view FileButtons() {
  <menus.Menu class="ghost" popup_label="New study">
    view label() { <Icon name={icons.file_plus}/>"New" }
    <menus.MenuItem on.click={switch_to(Study.empty())}>"An empty floor"</menus.MenuItem>
    <menus.MenuItem on.click={switch_to(example.begun())}>"The example, to improve"</menus.MenuItem>
    <menus.MenuItem on.click={switch_to(example.finished())}>
      "The example, as a U-shaped cell"
    </menus.MenuItem>
  </menus.Menu>
  <uploads.FileButton
    class="ghost"
    accept=".json"
    multiple={false}
    on.files={for file in value { open(file) }}
  >
    <Icon name={icons.folder_open}/>"Open"
  </uploads.FileButton>
  <button class="ghost" on.click={download()}><Icon name={icons.download}/>"Download"</button>
}

// The text may be mended by hand, or open in the version of the page that wrote it.
pub view UnreadableStudy() {
  <div class="alert warning row" role="alert">
    <p>"The study that this browser kept can't be read. Your next change will replace it."</p>
    <button
      class="end"
      on.click={
        if keeping.kept_text() is some(text) {
          Files.download(File([text], "Unreadable study.json"))
        }
      }
    >
      "Download what was kept"
    </button>
  </div>
}

fn download() {
  title = workspace.study.title.trim()
  name = if title.is_empty() { "Work cell" } else { title }
  Files.download(File([json.encode(workspace.study)], "{name}.json"))
}

action open(file: File) {
  restart if running

  text = if Files.size(file) <= max_file_size { await Files.read_text(file) } else { none }
  if text is some(contents) and json.try_decode<Study>(contents) is some(opened) {
    switch_to(opened)
  } else {
    toasts.show("{Files.name(file)} isn't a study that this page can open.", kind: :error)
  }
}

// Undo brings the old study back, but only until the page is closed, so it's worth asking.
action switch_to(new: Study) {
  restart if running

  if not [Study.empty(), example.begun(), example.finished(), new].has(workspace.study) {
    detail = "This browser keeps one study. To keep this one too, download it first."
    if not await dialog.confirm("Replace this study?", detail: detail, accept: "Replace") { return }
  }

  edits.replace_study(new)
}
