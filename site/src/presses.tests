// A press that isn't quite still only selects, and one that goes further is a drag.
import test_tabs { BrowserTab, css }
import ./helpers {
  Device, enter, go_to_sheet, open_example, open_study, place_of, reset_to_before, saved_text,
  study_of,
}
import ./rules/fixtures { triangle, wall }
import ./rules/piece { snap }
import ./rules/study { Study }

with test_tabs

// `slip` is how many pixels it may stray, and still only select.
table Pointer | device: Device | slip: F64 {
  mouse       | :desktop       | 5.0
  finger      | :phone         | 10.0
}

const floor = "#floor"

// How many centimetres of the floor one pixel of the screen covers.
fn pixel(tab: BrowserTab) -> F64 {
  metres = tab.value("Floor width, m").to_float() else panic("it's a number")
  metres * 100.0 / tab.bounding_box(css(floor)).width
}

// Presses a point of the floor, goes to each of `stops`, and lets go. They're in pixels from that
// point.
fn press(tab: BrowserTab, pointer: Pointer, at: (F64, F64), stops: [(F64, F64)]) {
  (x, y) = at
  scale = pixel(tab)
  if pointer == :finger {
    tab.finger_down(css(floor), x, y)
    for (dx, dy) in stops { tab.finger_move(css(floor), x + dx * scale, y + dy * scale) }
    tab.finger_up()
  } else {
    tab.point_at(css(floor), x, y)
    tab.pointer_down()
    for (dx, dy) in stops { tab.point_at(css(floor), x + dx * scale, y + dy * scale) }
    tab.pointer_up()
  }
}

const washer = (910.0, 440.0)
const washers_number = (820.0, 440.0)

// After is left showing, and follows Before.
fn enlarge_the_floor(tab: BrowserTab) {
  reset_to_before(tab)
  tab.click("Before")
  enter(tab, "Floor width, m", "20")
  enter(tab, "Floor depth, m", "15")
  tab.click("After")
}

test "a click that slips on a piece or its number doesn't start a proposal" {
  set_time_limit(120s)
  (at, slip) = each((washer, (2.0, 0.0)), (washers_number, (0.0, 2.0)))
  tab = open_example(device: :desktop)
  enlarge_the_floor(tab)
  press(tab, :mouse, at, [slip])
  expect tab.value("Name") == "Washer"
  tab.click("Before")
  enter(tab, "Hand time at Gauge", "12")
  sheet = go_to_sheet(tab)
  expect sheet.output() == "Output is unchanged" and sheet.changes().is_empty()
  tab.click("After")
  expect tab.value("Hand time at Gauge") == "12.0"
}

test "a drag can end nearer to where it began than a click may slip" {
  set_time_limit(120s)
  tab = open_example(device: :desktop)
  enlarge_the_floor(tab)
  press(tab, :mouse, washer, [(200.0 / pixel(tab), 0.0), (10.0 / pixel(tab), 0.0)])
  expect go_to_sheet(tab).changes() == ["Washer: moved 0.1 m"]
}

test "a tap that rolls on a phone only selects" {
  set_time_limit(120s)
  tab = open_example(screen: "Before", device: :phone)
  for roll in [2.0, 8.0] {
    press(tab, :finger, (810.0, 105.0), [(roll, 0.0)])
    expect (tab.value("Name"), tab.value("Left edge, m")) == ("Raceway grinder", "7.20")
    expect tab.is_disabled("Undo")
  }

  expect go_to_sheet(tab).output() == "Output rises by 5.6%"
}

fn triangle_and_block(width: Int, depth: Int) -> Study {
  var before = triangle()
  before.put(wall(100, 450, 200, 200))
  before.resize(width, depth)
  study_of(before)
}

const directions = [(1.0, 0.0), (0.6, 0.8), (0.0, 1.0), (-0.8, 0.6), (-1.0, 0.0), (0.0, -1.0)]

test "a press that stays near where it began only selects, whatever it's on and on any floor" {
  set_time_limit(300s)
  pointer = each(Pointer.mouse, Pointer.finger)
  (width, depth) = each((700, 700), (1200, 700), (3000, 3000))
  tab = open_study(triangle_and_block(width, depth), screen: "After", device: pointer.device)
  kept = saved_text(tab)
  reach = pointer.slip - 0.1
  stops = directions.map(((dx, dy)) => (dx * reach, dy * reach))

  // The block's middle, and then the gauge's standing spot. The press wanders further each time.
  for count in 1..=stops.size {
    for (name, at) in [("Wall", (200.0, 550.0)), ("Gauge", (600.0, 500.0))] {
      press(tab, pointer, at, stops[..count])
      expect tab.value("Name") == name
      expect saved_text(tab) == kept and tab.is_disabled("Undo")
    }
  }
}

// The page reads the pointer to the nearest centimetre, and then goes to the nearest 10.
fn on_the_grid(tab: BrowserTab, pixels: F64) -> Int {
  snap((pixels * pixel(tab)).round().to_int() else panic("it's finite"))
}

test "a press that goes any further is a drag from where it began" {
  set_time_limit(300s)
  pointer = each(Pointer.mouse, Pointer.finger)
  tab = open_study(triangle_and_block(3000, 3000), screen: "After", device: pointer.device)
  for (dx, dy) in directions {
    (across, down) = (dx * (pointer.slip + 0.5), dy * (pointer.slip + 0.5))
    press(tab, pointer, (200.0, 550.0), [(across / 2.0, down / 2.0), (across, down)])
    expect place_of(tab, "Wall")
      == "translate({100 + on_the_grid(tab, across)} {450 + on_the_grid(tab, down)})"
    tab.click("Undo")
  }
}
