// A field in which the undo keys replay its unsaved typing, or else the study's steps. A browser's
// own history runs through every field, and past entries that have been saved, so it's never used.
import browser
import page
import widgets/shortcuts
import ../state/commands

pub view TextField(...input) {
  // What it showed before the typing began, and after the latest edit.
  var saved = ""
  var typed = ""
  var is_entered = false
  var taken_back: Text? = none

  // The page may have put another value in the field since. Text that's entered, but can't be read,
  // stays there unsaved.
  fn is_unsaved(shown: Str) -> Bool {
    shown == @typed and shown != @saved and (not @is_entered or page.exists("input:focus:invalid"))
  }

  // An edit that isn't typed, such as an autofill, may come with no `beforeinput`. So this is also
  // called when the field gets the focus, and after each key.
  fn note(shown: Str) {
    if not is_unsaved(shown) { (@saved, @typed) = (shown, shown) }
  }

  // With an `on.input`, Stet would put the saved value back at every key.
  fn follow(field: HTMLInputElement) {
    field.on_input(_ => { (@typed, @is_entered) = (field.value, false) })
  }

  fn take_back(shown: Str) {
    retype(@saved)
    @taken_back = shown
  }

  fn undo(shown: Str) {
    @taken_back = none
    if is_unsaved(shown) { take_back(shown) } else { commands.run(:undo) }
  }

  fn bring_back() -> Bool {
    text = @taken_back.take() else return false
    retype(text)
    true
  }

  <input
    on.keydown={
      match shortcuts.keys_of(event) else "" {
        "mod+z" => undo(value)
        "mod+shift+z" => if not bring_back() and not is_unsaved(value) { commands.run(:redo) }
        "mod+y" => if not bring_back() { return }
        else => return
      }

      event.prevent_default()
    }
    on.beforeinput={
      // The browser's menus have an Undo and a Redo too.
      if event.input_type.starts_with("history") {
        event.prevent_default()
        if event.input_type == "historyUndo" and is_unsaved(value) { take_back(value) }
      } else {
        @taken_back = none
        note(value)
      }
    }
    on.focus={note(value)}
    on.keyup={note(value)}
    on.mount={follow(element)}
    on.change={@is_entered = true}
    on.blur={@taken_back = none}
    ...
  />
}

// It goes in as if it were typed, so that Enter saves it just if it differs from what was saved.
fn retype(text: Str) {
  field = document.active_element?.as<HTMLInputElement>() else return
  field.select()
  _ = document.exec_command(:insert_text, text)

  // Typing stops at a field's `maxlength`, but a file may have given it more.
  if field.value != text { field.value = text }
}
