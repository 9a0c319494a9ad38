import test_tabs { BrowserTab, css, open_tab }
import ../helpers {
  add_named, attributes, enter, figures, open_example, open_study, place_of, start_empty_floor,
  triangle_study, verdict,
}

with test_tabs

const floor = "#floor"

// Leaves the gauge held 2 m up from where it was, so that the walks are 4, 1 and 4.12 m.
fn hold_gauge(tab: BrowserTab) {
  tab.point_at(css(floor), 600.0, 590.0)
  tab.pointer_down()
  tab.point_at(css(floor), 620.0, 500.0)
  tab.point_at(css(floor), 600.0, 390.0)
}

test "the figures follow a drag, which is saved and undone as one step" {
  tab = open_study(triangle_study(), screen: "After")
  hold_gauge(tab)
  expect figures(tab) == ["25.0 s", "144.0", "13"]
  tab.pointer_up()
  expect tab.texts(css(".figures .change")) == ["−2.0 s", "+10.7", "−4"]
  expect verdict(tab)[0] == "Grinder sets the pace"
  expect tab.attribute(css(".old-place rect"), "y") == "530"
  tab.click("Undo")
  expect figures(tab)[0] == "27.0 s" and tab.is_disabled("Undo")
  tab.click("Redo")
  tab.reload()
  expect place_of(tab, "Gauge") == "translate(550 330)"
  tab.click("Before")
  expect place_of(tab, "Gauge") == "translate(550 530)"
}

test "a drag that's interrupted changes nothing" {
  tab = open_study(triangle_study(), screen: "After")
  hold_gauge(tab)
  tab.press(each("escape", "ctrl+z"))
  tab.point_at(css(floor), 700.0, 400.0)
  tab.pointer_up()
  expect place_of(tab, "Gauge") == "translate(550 530)" and tab.is_disabled("Undo")
}

test "a piece that's removed in the middle of a drag stays removed" {
  tab = open_study(triangle_study(), screen: "After")
  hold_gauge(tab)
  tab.press("delete")
  tab.point_at(css(floor), 700.0, 400.0)
  tab.pointer_up()
  expect tab.count(css(".piece")) == 2
}

test "a machine can't be dropped on another" {
  tab = open_study(triangle_study(), screen: "After")
  hold_gauge(tab)
  tab.point_at(css(floor), 600.0, 150.0)
  expect tab.count(css(".refused")) == 1
  tab.pointer_up()
  expect place_of(tab, "Gauge") == "translate(550 330)" and tab.count(css(".refused")) == 0
}

test "dragging a spot to the back of its machine sends the loop round it" {
  tab = open_study(triangle_study(), screen: "After")
  tab.point_at(css(floor), 200.0, 200.0)
  tab.pointer_down()
  tab.point_at(css(floor), 220.0, 20.0)
  tab.pointer_up()
  expect attributes(tab, ".walking-loop polyline", "points")[0] == "220,40 280,40 520,200 600,200"
}

test "a click selects without moving, and the keys then move the machine" {
  tab = open_study(triangle_study(), screen: "After")
  tab.click("Gauge on the floor")
  expect tab.is_disabled("Undo")
  for key in ["left", "left", "up"] { tab.press(key) }
  expect place_of(tab, "Gauge") == "translate(530 520)"
}

test "the keys move the machine that has the focus, and not the one that was selected" {
  tab = open_study(triangle_study(), screen: "After")
  tab.press_in("Washer on the floor", "enter")
  tab.press("tab")
  tab.press("left")
  expect place_of(tab, "Gauge") == "translate(540 530)" and tab.value("Name") == "Gauge"
  expect place_of(tab, "Washer") == "translate(550 70)"
}

test "a finger drags a machine, unless the touch is canceled" {
  tab = open_study(triangle_study(), device: :touch_screen)
  for is_canceled in [true, false] {
    tab.finger_down(css(floor), 600.0, 590.0)
    tab.finger_move(css(floor), 600.0, 390.0)
    if is_canceled { tab.cancel_touch() } else { tab.finger_up() }
    expect place_of(tab, "Gauge") == "translate(550 {if is_canceled { 530 } else { 330 }})"
  }
}

test "a finger drags a machine straight after a time is typed" {
  tab = open_study(triangle_study(), device: :touch_screen)
  tab.type("Hand time at Washer", "9")
  tab.finger_down(css(floor), 600.0, 590.0)
  tab.finger_move(css(floor), 600.0, 390.0)
  tab.finger_up()
  expect place_of(tab, "Gauge") == "translate(550 330)"
}

test "a drag and the entry that it interrupts are both kept, and undone one at a time" {
  set_time_limit(300s)
  (field, typed) = each(
    ("Hand time at Gauge", "9.0"),
    ("Width, m", "1.50"),
    ("Name of the cell", "Line 3"),
    ("Walking speed, m/s", "0.50"),
  )
  tab = open_study(triangle_study(), device: :touch_screen)
  tab.click("Select Gauge")
  tab.type(field, typed)
  if each(true, false) {
    tab.finger_down(css(floor), 600.0, 590.0)
    tab.finger_move(css(floor), 600.0, 390.0)
    tab.finger_up()
  } else {
    hold_gauge(tab)
    tab.pointer_up()
  }

  expect place_of(tab, "Gauge") == "translate(550 330)" and tab.value(field) == typed
  tab.click("Undo")
  expect place_of(tab, "Gauge") == "translate(550 530)" and tab.value(field) == typed
}

test "a press that was let go elsewhere doesn't start a drag" {
  tab = open_study(triangle_study(), screen: "After")
  tab.point_at(css(floor), 600.0, 590.0)
  tab.pointer_down()
  tab.press_in("Sheet", "enter")
  tab.pointer_up()
  tab.press_in("After", "enter")
  tab.point_at(css(floor), 600.0, 390.0)
  expect place_of(tab, "Gauge") == "translate(550 530)"
}

test "undo can't erase what another tab has saved" {
  tab = open_study(triangle_study(), screen: "After")
  tab.press_in("Gauge on the floor", "left")
  open_tab("/").press_in("Washer on the floor", "left")
  expect place_of(tab, "Washer") == "translate(540 70)" and tab.is_disabled("Undo")
}

test "the floor stays put when a drag cuts the loop" {
  tab = open_study(triangle_study(), screen: "After")
  tab.resize(1400, 560)
  tab.click("Select Gauge")
  chart_height = tab.bounding_box(css(".chart")).height
  hold_gauge(tab)
  box = tab.bounding_box(css(floor))
  tab.point_at(css(floor), 600.0, 250.0)
  expect verdict(tab)[0] == "There's no loop yet"
  expect tab.bounding_box(css(floor)) == box
    and tab.bounding_box(css(".chart")).height == chart_height
}

test "the arrow keys stop at the wall with no message, and a press that does nothing is no step" {
  tab = open_example(screen: "Before")
  tab.click("Select Washer")
  for _ in 0..4 { tab.press_in("Washer on the floor", "right") }
  expect tab.value("Left edge, m") == "8.80" and figures(tab)[0] == "57.5 s"
  expect not tab.screen().contains("Washer would") and not tab.screen().contains("slid")
  for _ in 0..3 { tab.click("Undo") }
  expect tab.value("Left edge, m") == "8.50" and tab.is_disabled("Undo")
}

test "the arrow keys stop at another piece, and the page names it" {
  tab = open_example(screen: "Before")
  for _ in 0..4 { tab.press_in("Tool cabinet on the floor", "right") }
  expect tab.value("Left edge, m") == "3.40"
  expect tab.is_visible("Tool cabinet would overlap Bore grinder.")
}

test "a loop has footprints up to 300 steps, and none beyond" {
  set_time_limit(120s)
  tab = open_example()
  start_empty_floor(tab, "30")
  enter(tab, "Step length, m", "0.2")
  add_named(tab, "Before", "Grinder", "Near", ["1.6", "1.2", "0", "0"])
  add_named(tab, "Before", "Grinder", "Far", ["1.6", "1.2", "24", "19.8"])
  tab.type("Operator stands", "Above")
  expect figures(tab) == ["72.0 s", "50.0", "300"] and tab.count(css(".footprint")) == 300
  enter(tab, "Top edge, m", "20")
  expect figures(tab) == ["72.2 s", "49.9", "301"] and tab.count(css(".footprint")) == 0
  expect tab.count(css(".walking-loop polyline")) == 2
}
