import test_tabs { css }
import ./helpers { enter, figures, go_to_sheet, open_example, reset_to_before, verdict }
import ./rules/example

with test_tabs

test "the page opens with the example cell and its loop" {
  tab = open_example()
  expect tab.count(css(".piece")) == 10
  expect tab.texts(css(".spot")) == ["1", "2", "3", "4", "5", "6", "7"]
  expect tab.count(css(".walking-loop polyline")) == 7
}

test "the steps under “Try it” in README.md give the figures that it says" {
  tab = open_example()
  reset_to_before(tab)
  expect figures(tab) == ["57.0 s", "63.2", "36"]
  tab.click("Washer on the floor")
  enter(tab, "Left edge, m", "4")
  enter(tab, "Top edge, m", "3")
  tab.type("Operator stands", "To the right")
  expect figures(tab) == ["54.0 s", "66.7", "31"]
  expect go_to_sheet(tab).findings()
    == ["5 steps saved each cycle", "Output rises by 5.6%", "The operator still sets the pace"]
  tab.click("New")
  tab.click("The example, as a U-shaped cell")
  expect figures(tab)[0] == "46.0 s" and verdict(tab)[0] == "Bore grinder sets the pace"
}

test "the editor and the sheet fit a phone and a tablet" {
  tab = open_example()
  for width in [360, 768, 1024] {
    tab.resize(width, 800)
    for screen in ["Sheet", "After"] {
      tab.click(screen)
      expect not tab.overflows_horizontally(css("html"))
    }
  }
}

test "the keys in the help work on the floor, and not in a field" {
  tab = open_example()
  tab.click("How it works")
  expect tab.is_visible("Move 10 cm left")
  tab.click("Close")
  tab.press_in("Gauge on the floor", "r")
  expect tab.value("Width, m") == "0.80"
  tab.press_in("Name", "delete")
  expect tab.count(css(".piece")) == 10
  tab.press_in("Gauge on the floor", "delete")
  expect tab.count(css(".piece")) == 9
  tab.press_in("Washer on the floor", "control+z")
  expect tab.count(css(".piece")) == 10
  tab.press_in("Washer on the floor", "control+shift+z")
  expect tab.count(css(".piece")) == 9
}

test "nothing that's clicked or typed breaks the page" {
  set_time_limit(180s)
  open_example().run_random_steps(150)
}

test "whatever is selected stays so while Tab goes round the whole page" {
  set_time_limit(300s)
  tab = open_example()
  name = example.begun().before.pieces[each(0..10)].name
  key = each("tab", "shift+tab")
  tab.press_in("{name} on the floor", "enter")
  for _ in 0..80 {
    tab.press(key)
    expect tab.value("Name") == name
    if tab.is_focused("{name} on the floor") { return }
  }

  panic("the focus never came back round")
}

test "every tooltip is on something that Tab stops at" {
  tab = open_example()
  tab.click("Select Gauge")
  tab.click(each("Before", "After", "Sheet"))
  tips = tab.count(css("[data-tip]"))
  expect tips > 0 and tips == tab.count(css(`[data-tip]:is(button, input, select, [tabindex="0"])`))
}
