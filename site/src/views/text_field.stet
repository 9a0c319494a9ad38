// A field in which the undo keys replay its unsaved typing, or else the study's steps. A browser's
// own history runs through every field, and past entries that have been saved, so it's never used.
import browser
import page
import widgets/shortcuts
import ../state/commands

// What the person has done to a field since it showed `saved`.
type Typing =
  | untouched(saved: Text)
  | under_way(saved: Text, typed: Text)
  // They've pressed Enter or left, so `typed` has been saved, unless the field has refused it.
  | entered(saved: Text, typed: Text)

fn Typing.saved(self) -> Text {
  match self {
    :untouched(saved) | :under_way(saved, _) | :entered(saved, _) => saved
  }
}

// The field has the focus, and shows `shown`. If that isn't what was typed, the page has put
// another value there since.
fn Typing.is_unsaved(self, shown: Str) -> Bool {
  match self {
    :untouched(_) => false
    :under_way(saved, typed) => shown == typed and typed != saved
    :entered(saved, typed) =>
      shown == typed and typed != saved and page.exists("input:focus:invalid")
  }
}

pub view TextField(...input) {
  var typing = Typing.untouched("")

  // What Ctrl+Z took out of the field, until the person types again or leaves.
  var taken_back: Text? = none

  // This has to run before each edit. One that isn't typed, such as an autofill, may come with no
  // `beforeinput`, so it also runs when the field gets the focus, and after each key.
  fn start_afresh_if_saved(shown: Str) {
    if not @typing.is_unsaved(shown) { @typing = :untouched(shown) }
  }

  // With an `on.input`, Stet would put the saved value back at every key.
  fn listen_for_edits(field: HTMLInputElement) {
    field.on_input(_ => { @typing = :under_way(@typing.saved(), field.value) })
  }

  // These two return false if there's no typing to replay.
  fn take_back(shown: Str) -> Bool {
    if not @typing.is_unsaved(shown) { return false }
    retype(@typing.saved())
    @taken_back = shown
    true
  }

  fn bring_back() -> Bool {
    text = @taken_back.take() else return false
    retype(text)
    true
  }

  fn undo(shown: Str) {
    @taken_back = none
    if not take_back(shown) { commands.run(:undo) }
  }

  fn redo(shown: Str) {
    if not bring_back() and not @typing.is_unsaved(shown) { commands.run(:redo) }
  }

  <input
    on.mount={listen_for_edits(element)}
    on.focus={start_afresh_if_saved(value)}
    on.keydown={
      match shortcuts.keys_of(event) else "" {
        "mod+z" => undo(value)
        "mod+shift+z" => redo(value)
        "mod+y" => if not bring_back() { return }
        else => return
      }

      event.prevent_default()
    }
    on.beforeinput={
      // The browser's menus have an Undo and a Redo too.
      if event.input_type.starts_with("history") {
        event.prevent_default()
        if event.input_type == "historyUndo" { _ = take_back(value) }
      } else {
        @taken_back = none
        start_afresh_if_saved(value)
      }
    }
    on.keyup={start_afresh_if_saved(value)}
    on.change={if @typing is :under_way(saved, typed) { @typing = :entered(saved, typed) }}
    on.blur={@taken_back = none}
    ...
  />
}

// It goes in as if it were typed, so that Enter saves it just if it differs from what was saved.
fn retype(text: Str) {
  field = document.active_element?.as<HTMLInputElement>() else return
  field.select()
  _ = document.exec_command(:insert_text, text)

  // Typing stops at a field's `maxlength`, but a file may have given it more.
  if field.value != text { field.value = text }
}
