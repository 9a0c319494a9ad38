// Whatever the change, and wherever Undo or Redo is pressed, the person sees what it does.
import json
import test_tabs { BrowserTab, css }
import ./helpers {
  add_piece, enter, open_file, open_study, reset_to_before, saved_text, showing, study_of,
}
import ./rules/fixtures { closer_twins, twins, with_times }
import ./rules/study { Study }

with test_tabs

// `screen` is where the change is made.
table Change | screen: Str | is_to_one_layout: Bool {
  time       | "Before"    | true
  place      | "After"     | true
  drag       | "Before"    | true
  add        | "After"     | true
  floor_size | "Before"    | true
  reset      | "After"     | true
  speed      | "Before"    | false
  title      | "After"     | false
  open_file  | "After"     | false
}

fn start() -> Study { study_of(twins(), after: closer_twins()) }

fn make(tab: BrowserTab, change: Change) {
  tab.click(change.screen)
  match change {
    :time => enter(tab, "Running time at A", "50")
    :place => tab.press_in("B on the floor", "right")
    :drag => {
      tab.point_at(css("#floor"), 190.0, 100.0)
      tab.pointer_down()
      tab.point_at(css("#floor"), 190.0, 300.0)
      tab.pointer_up()
    }
    :add => add_piece(tab, "Rack")
    :floor_size => enter(tab, "Floor width, m", "12")
    :reset => reset_to_before(tab)
    :speed => enter(tab, "Walking speed, m/s", "0.5")
    :title => enter(tab, "Name of the cell", "Line 3")
    // The file differs in just one layout, but it's still a whole study that's replaced.
    :open_file => {
      other = Study { ..start(), after: with_times(twins(), 1, 60, 10) }
      open_file(tab, "Twins.json", json.encode(other).bytes)
      tab.click("Replace")
    }
  }
}

// Presses the button from a screen, and checks which screen is then showing.
fn replay(tab: BrowserTab, button: Str, from: Str, change: Change) {
  tab.click(from)
  tab.click(button)
  expect showing(tab)
    == if change.is_to_one_layout and from != "Sheet" { change.screen } else { from }
}

test "each step of a history is undone and redone in sight" {
  set_time_limit(300s)
  from = each("Before", "After", "Sheet")
  tab = open_study(start())
  var kept: List<Text?> = [saved_text(tab)]
  for change in Change.all {
    make(tab, change)
    kept.push(saved_text(tab))
  }

  for i, change in reverse Change.all {
    replay(tab, "Undo", from, change)
    expect saved_text(tab) == kept[i]
  }

  for i, change in Change.all {
    replay(tab, "Redo", from, change)
    expect saved_text(tab) == kept[i + 1]
  }
}
