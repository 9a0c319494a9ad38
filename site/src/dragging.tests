// Pressing and dragging a piece or a standing spot, with a mouse or a finger.
import test_tabs { BrowserTab, css }
import ./helpers {
  Device, attributes, enter, figures, go_to_sheet, open_example, open_study, place_of,
  reset_to_before, saved_text, study_of, triangle_study, verdict,
}
import ./rules/fixtures { triangle, wall }
import ./rules/piece { snap }
import ./rules/study { Study }

with test_tabs

// `slip` is how many pixels it may stray, and still only select.
table Pointer | device: Device | slip: F64 {
  mouse       | :desktop       | 5.0
  finger      | :phone         | 10.0
}

const floor = "#floor"

// How many centimetres of the floor one pixel of the screen covers.
fn pixel(tab: BrowserTab) -> F64 {
  metres = tab.value("Floor width, m").to_float() else panic("it's a number")
  metres * 100.0 / tab.bounding_box(css(floor)).width
}

// Presses a point of the floor, goes to each of `stops`, and lets go. They're in pixels from that
// point.
fn press(tab: BrowserTab, pointer: Pointer, at: (F64, F64), stops: [(F64, F64)]) {
  (x, y) = at
  scale = pixel(tab)
  if pointer == :finger {
    tab.finger_down(css(floor), x, y)
    for (dx, dy) in stops { tab.finger_move(css(floor), x + dx * scale, y + dy * scale) }
    tab.finger_up()
  } else {
    tab.point_at(css(floor), x, y)
    tab.pointer_down()
    for (dx, dy) in stops { tab.point_at(css(floor), x + dx * scale, y + dy * scale) }
    tab.pointer_up()
  }
}

const washer = (910.0, 440.0)
const washers_number = (820.0, 440.0)

// After is left showing, and follows Before.
fn enlarge_the_floor(tab: BrowserTab) {
  reset_to_before(tab)
  tab.click("Before")
  enter(tab, "Floor width, m", "20")
  enter(tab, "Floor depth, m", "15")
  tab.click("After")
}

test "a click that slips on a piece or its number doesn't start a proposal" {
  set_time_limit(120s)
  (at, slip) = each((washer, (2.0, 0.0)), (washers_number, (0.0, 2.0)))
  tab = open_example(device: :desktop)
  enlarge_the_floor(tab)
  press(tab, :mouse, at, [slip])
  expect tab.value("Name") == "Washer"
  tab.click("Before")
  enter(tab, "Hand time at Gauge", "12")
  sheet = go_to_sheet(tab)
  expect sheet.output() == "Output is unchanged" and sheet.changes().is_empty()
  tab.click("After")
  expect tab.value("Hand time at Gauge") == "12.0"
}

test "a drag can end nearer to where it began than a click may slip" {
  set_time_limit(120s)
  tab = open_example(device: :desktop)
  enlarge_the_floor(tab)
  press(tab, :mouse, washer, [(200.0 / pixel(tab), 0.0), (10.0 / pixel(tab), 0.0)])
  expect go_to_sheet(tab).changes() == ["Washer: moved 0.1 m"]
}

test "a tap that rolls on a phone only selects" {
  set_time_limit(120s)
  tab = open_example(screen: "Before", device: :phone)
  for roll in [2.0, 8.0] {
    press(tab, :finger, (810.0, 105.0), [(roll, 0.0)])
    expect (tab.value("Name"), tab.value("Left edge, m")) == ("Raceway grinder", "7.20")
    expect tab.is_disabled("Undo")
  }

  expect go_to_sheet(tab).output() == "Output rises by 5.6%"
}

fn triangle_and_block(width: Int, depth: Int) -> Study {
  var before = triangle()
  before.put(wall(100, 450, 200, 200))
  before.resize(width, depth)
  study_of(before)
}

const directions = [(1.0, 0.0), (0.6, 0.8), (0.0, 1.0), (-0.8, 0.6), (-1.0, 0.0), (0.0, -1.0)]

test "a press that stays near where it began only selects, whatever it's on and on any floor" {
  set_time_limit(300s)
  pointer = each(Pointer.mouse, Pointer.finger)
  (width, depth) = each((700, 700), (1200, 700), (3000, 3000))
  tab = open_study(triangle_and_block(width, depth), screen: "After", device: pointer.device)
  kept = saved_text(tab)
  reach = pointer.slip - 0.1
  stops = directions.map(((dx, dy)) => (dx * reach, dy * reach))

  // The block's middle, and then the gauge's standing spot. The press wanders further each time.
  for count in 1..=stops.size {
    for (name, at) in [("Wall", (200.0, 550.0)), ("Gauge", (600.0, 500.0))] {
      press(tab, pointer, at, stops[..count])
      expect tab.value("Name") == name
      expect saved_text(tab) == kept and tab.is_disabled("Undo")
    }
  }
}

// The page reads the pointer to the nearest centimetre, and then goes to the nearest 10.
fn on_the_grid(tab: BrowserTab, pixels: F64) -> Int {
  snap((pixels * pixel(tab)).round().to_int() else panic("it's finite"))
}

test "a press that goes any further is a drag from where it began" {
  set_time_limit(300s)
  pointer = each(Pointer.mouse, Pointer.finger)
  tab = open_study(triangle_and_block(3000, 3000), screen: "After", device: pointer.device)
  for (dx, dy) in directions {
    (across, down) = (dx * (pointer.slip + 0.5), dy * (pointer.slip + 0.5))
    press(tab, pointer, (200.0, 550.0), [(across / 2.0, down / 2.0), (across, down)])
    expect place_of(tab, "Wall")
      == "translate({100 + on_the_grid(tab, across)} {450 + on_the_grid(tab, down)})"
    tab.click("Undo")
  }
}

// Leaves the gauge held 2 m up from where it was, so that the walks are 4, 1 and 4.12 m.
fn hold_gauge(tab: BrowserTab) {
  tab.point_at(css(floor), 600.0, 590.0)
  tab.pointer_down()
  tab.point_at(css(floor), 620.0, 500.0)
  tab.point_at(css(floor), 600.0, 390.0)
}

test "the figures follow a drag, which is saved and undone as one step" {
  tab = open_study(triangle_study(), screen: "After")
  hold_gauge(tab)
  expect figures(tab) == ["25.0 s", "144.0", "13"]
  tab.pointer_up()
  expect tab.texts(css(".figures .change")) == ["−2.0 s", "+10.7", "−4"]
  expect verdict(tab)[0] == "Grinder sets the pace"
  expect tab.attribute(css(".old-place rect"), "y") == "530"
  tab.click("Undo")
  expect figures(tab)[0] == "27.0 s" and tab.is_disabled("Undo")
  tab.click("Redo")
  tab.reload()
  expect place_of(tab, "Gauge") == "translate(550 330)"
  tab.click("Before")
  expect place_of(tab, "Gauge") == "translate(550 530)"
}

test "a drag that's interrupted changes nothing" {
  tab = open_study(triangle_study(), screen: "After")
  hold_gauge(tab)
  tab.press(each("escape", "ctrl+z"))
  tab.point_at(css(floor), 700.0, 400.0)
  tab.pointer_up()
  expect place_of(tab, "Gauge") == "translate(550 530)" and tab.is_disabled("Undo")
}

test "a piece that's removed in the middle of a drag stays removed" {
  tab = open_study(triangle_study(), screen: "After")
  hold_gauge(tab)
  tab.press("delete")
  tab.point_at(css(floor), 700.0, 400.0)
  tab.pointer_up()
  expect tab.count(css(".piece")) == 2
}

test "a machine can't be dropped on another" {
  tab = open_study(triangle_study(), screen: "After")
  hold_gauge(tab)
  tab.point_at(css(floor), 600.0, 150.0)
  expect tab.count(css(".refused")) == 1
  tab.pointer_up()
  expect place_of(tab, "Gauge") == "translate(550 330)" and tab.count(css(".refused")) == 0
}

test "dragging a spot to the back of its machine sends the loop round it" {
  tab = open_study(triangle_study(), screen: "After")
  tab.point_at(css(floor), 200.0, 200.0)
  tab.pointer_down()
  tab.point_at(css(floor), 220.0, 20.0)
  tab.pointer_up()
  expect attributes(tab, ".walking-loop polyline", "points")[0] == "220,40 280,40 520,200 600,200"
}

test "the floor stays put when a drag cuts the loop" {
  tab = open_study(triangle_study(), screen: "After")
  tab.resize(1400, 560)
  tab.click("Select Gauge")
  chart_height = tab.bounding_box(css(".chart")).height
  hold_gauge(tab)
  box = tab.bounding_box(css(floor))
  tab.point_at(css(floor), 600.0, 250.0)
  expect verdict(tab)[0] == "There's no loop yet"
  expect tab.bounding_box(css(floor)) == box
    and tab.bounding_box(css(".chart")).height == chart_height
}

test "a finger drags a machine, unless the touch is canceled" {
  tab = open_study(triangle_study(), device: :touch_screen)
  for is_canceled in [true, false] {
    tab.finger_down(css(floor), 600.0, 590.0)
    tab.finger_move(css(floor), 600.0, 390.0)
    if is_canceled { tab.cancel_touch() } else { tab.finger_up() }
    expect place_of(tab, "Gauge") == "translate(550 {if is_canceled { 530 } else { 330 }})"
  }
}

test "a finger drags a machine straight after a time is typed" {
  tab = open_study(triangle_study(), device: :touch_screen)
  tab.type("Hand time at Washer", "9")
  tab.finger_down(css(floor), 600.0, 590.0)
  tab.finger_move(css(floor), 600.0, 390.0)
  tab.finger_up()
  expect place_of(tab, "Gauge") == "translate(550 330)"
}

test "a drag and the entry that it interrupts are both kept, and undone one at a time" {
  set_time_limit(300s)
  (field, typed) = each(
    ("Hand time at Gauge", "9.0"),
    ("Width, m", "1.50"),
    ("Name of the cell", "Line 3"),
    ("Walking speed, m/s", "0.50"),
  )
  tab = open_study(triangle_study(), device: :touch_screen)
  tab.click("Select Gauge")
  tab.type(field, typed)
  if each(true, false) {
    tab.finger_down(css(floor), 600.0, 590.0)
    tab.finger_move(css(floor), 600.0, 390.0)
    tab.finger_up()
  } else {
    hold_gauge(tab)
    tab.pointer_up()
  }

  expect place_of(tab, "Gauge") == "translate(550 330)" and tab.value(field) == typed
  tab.click("Undo")
  expect place_of(tab, "Gauge") == "translate(550 530)" and tab.value(field) == typed
}

test "a press that was let go elsewhere doesn't start a drag" {
  tab = open_study(triangle_study(), screen: "After")
  tab.point_at(css(floor), 600.0, 590.0)
  tab.pointer_down()
  tab.press_in("Sheet", "enter")
  tab.pointer_up()
  tab.press_in("After", "enter")
  tab.point_at(css(floor), 600.0, 390.0)
  expect place_of(tab, "Gauge") == "translate(550 530)"
}
