// Whatever the change, and wherever Undo or Redo is pressed, the person sees what it does.
import json
import test_tabs { BrowserTab, css, role }
import ./helpers { enter, open_study, showing, study_of }
import ./rules/fixtures { closer_twins, twins, with_times }
import ./rules/study { Study }

with test_tabs

// `screen` is where the change is made.
table Change | screen: Str | is_to_one_layout: Bool {
  time       | "Before"    | true
  place      | "After"     | true
  drag       | "Before"    | true
  add        | "After"     | true
  floor_size | "Before"    | true
  reset      | "After"     | true
  speed      | "Before"    | false
  title      | "After"     | false
  open_file  | "After"     | false
}

fn start() -> Study { study_of(twins(), after: closer_twins()) }

fn make(tab: BrowserTab, change: Change) {
  tab.click(change.screen)
  match change {
    :time => enter(tab, "Running time at A", "50")
    :place => tab.press_in("B on the floor", "right")
    :drag => {
      tab.point_at(css("#floor"), 190.0, 100.0)
      tab.pointer_down()
      tab.point_at(css("#floor"), 190.0, 300.0)
      tab.pointer_up()
    }
    :add => {
      tab.click("Add")
      tab.click(role(:menuitem, "Rack"))
    }
    :floor_size => enter(tab, "Floor width, m", "12")
    :reset => {
      tab.click("Reset to Before")
      tab.click("Reset")
    }
    :speed => enter(tab, "Walking speed, m/s", "0.5")
    :title => enter(tab, "Name of the cell", "Line 3")
    // The file differs in just one layout, but it's still a whole study that's replaced.
    :open_file => {
      other = Study { ..start(), after: with_times(twins(), 1, 60, 10) }
      tab.add_file("Twins.json", "application/json", json.encode(other).bytes)
      tab.type(css("input[type=file]"), "Twins.json")
      tab.click("Replace")
    }
  }
}

// Presses the button from a screen, and checks which screen is then showing.
fn replay(tab: BrowserTab, button: Str, from: Str, change: Change) {
  tab.click(from)
  tab.click(button)
  expect showing(tab)
    == if change.is_to_one_layout and from != "Sheet" { change.screen } else { from }
}

test "each step of a history is undone and redone in sight" {
  set_time_limit(300s)
  from = each("Before", "After", "Sheet")
  tab = open_study(start())
  var kept: List<Text?> = [tab.stored(:unsent, "study")]
  for change in Change.all {
    make(tab, change)
    kept.push(tab.stored(:unsent, "study"))
  }

  for i, change in reverse Change.all {
    replay(tab, "Undo", from, change)
    expect tab.stored(:unsent, "study") == kept[i]
  }

  for i, change in Change.all {
    replay(tab, "Redo", from, change)
    expect tab.stored(:unsent, "study") == kept[i + 1]
  }
}
