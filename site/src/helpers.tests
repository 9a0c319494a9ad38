// Drives the page, and reads it back, for the page tests.
import json
import test_tabs { BrowserTab, css, open_blank_tab, open_tab, role }
import ./rules/fixtures { triangle }
import ./rules/layout { Layout }
import ./rules/study { Study }

// A test that sets a window's size, or touches the screen, runs in Chromium, which is slower.
pub table Device | has_touch: Bool | window: (Int, Int)? {
  plain          | false           | none
  desktop        | false           | (1440, 900)
  touch_screen   | true            | none
  phone          | true            | (390, 800)
}

// The page as a newcomer finds it, and then on `screen` if that's given.
pub fn open_example(screen: Str? = none, device: Device = :plain) -> BrowserTab {
  tab = open_blank_tab()
  if device.has_touch { tab.add_touch_screen() }
  if device.window is some((width, height)) { tab.resize(width, height) }
  tab.visit("/")
  if screen is some(wanted) { tab.click(wanted) }
  tab
}

// The page as someone finds it when they come back to this study, and then on `screen` if that's
// given.
pub fn open_study(study: Study, screen: Str? = none, device: Device = :plain) -> BrowserTab {
  tab = open_example(device: device)
  save_elsewhere(tab, study)
  tab.reload()
  if screen is some(wanted) { tab.click(wanted) }
  tab
}

pub fn study_of(before: Layout, after: Layout? = none) -> Study {
  Study { title: "Test cell", before, after }
}

pub fn triangle_study() -> Study { Study { title: "Triangle", before: triangle() } }

pub fn showing(tab: BrowserTab) -> Text { tab.texts(css(`[role=tab][aria-selected="true"]`))[0] }

// The cycle, the average cycle if there are jobs, the parts an hour and the steps.
pub fn figures(tab: BrowserTab) -> List<Text> { tab.texts(css(".figures .amount")) }

pub fn verdict(tab: BrowserTab) -> List<Text> { tab.texts(css(".verdict > *")) }

// An attribute of each of a run of siblings.
pub fn attributes(tab: BrowserTab, selector: Str, name: Str) -> List<Text> {
  List.filled_by(tab.count(css(selector)), i => {
    tab.attribute(css("{selector}:nth-of-type({i + 1})"), name) else ""
  })
}

// Where a piece is drawn.
pub fn place_of(tab: BrowserTab, name: Str) -> Text? {
  tab.attribute("{name} on the floor", "transform")
}

pub fn enter(tab: BrowserTab, field: Str, text: Str) {
  tab.type(field, text)
  tab.press("enter")
}

// Presses Tab until the target has the focus. Returns false if it never does.
pub fn tab_to(tab: BrowserTab, target: Str) -> Bool {
  for _ in 0..100 {
    if tab.is_focused(target) { return true }
    tab.press("tab")
  }

  false
}

pub fn select_in(tab: BrowserTab, screen: Str, name: Str) {
  tab.click(screen)
  tab.press_in("{name} on the floor", "enter")
}

pub fn copy_from_before(tab: BrowserTab, name: Str) {
  select_in(tab, "Before", name)
  tab.click("Copy to After")
}

pub const box_fields: List<Text> = ["Width, m", "Depth, m", "Left edge, m", "Top edge, m"]

// `box` has an entry for each of `box_fields`.
pub fn add_named(tab: BrowserTab, screen: Str, kind: Str, name: Str, box: [Str]) {
  tab.click(screen)
  add_piece(tab, kind)
  enter(tab, "Name", name)
  for i, field in box_fields { enter(tab, field, box[i]) }
}

// Reads the sheet, for as long as the tab is showing it.
pub data SheetReader { tab: BrowserTab }

pub fn go_to_sheet(tab: BrowserTab) -> SheetReader {
  tab.click("Sheet")
  SheetReader { tab }
}

// What it says of the steps, of output, and of who sets the pace.
pub fn SheetReader.findings(self) -> List<Text> { @tab.texts(css(".findings li")) }

pub fn SheetReader.output(self) -> Text { @findings()[1] }

// The lines of "What changed".
pub fn SheetReader.changes(self) -> List<Text> { @tab.texts(css(".changes li")) }

pub fn SheetReader.measures(self) -> List<Text> { rows(@tab, ".measures") }

// Before's, and then After's.
pub fn SheetReader.cycles(self) -> List<Text> { @tab.texts(css(".half .total b")) }

// Before's, and then After's. One is blank if that layout has none.
pub fn SheetReader.takt_verdicts(self) -> List<Text> {
  [".is-before", ".is-after"].map(half => @tab.texts(css("{half} p.takt")).join(" | "))
}

// The rows of the tables in `area`. Every table on the page has four columns.
pub fn rows(tab: BrowserTab, area: Str) -> List<Text> {
  tab.texts(css("{area} tbody td")).chunks(4).map(row => row.join(" | "))
}

// The study as the browser has it.
pub fn saved_text(tab: BrowserTab) -> Text? { tab.stored(:unsent, "study") }

// The page hears this as it would another tab's save.
pub fn save_elsewhere(tab: BrowserTab, study: Study) {
  tab.store(:unsent, "study", json.encode(study))
}

pub fn open_file(tab: BrowserTab, name: Str, contents: [u8]) {
  tab.add_file(name, "application/json", contents)
  tab.type(css("input[type=file]"), name)
}

// Returns another member's browser, where the download has been opened.
pub fn pass_on_as_a_file(tab: BrowserTab) -> BrowserTab {
  tab.click("Download")
  file = tab.downloads()[0]
  other = open_tab("/", browser: "other")
  open_file(other, file.name, file.body)
  other
}

pub fn add_piece(tab: BrowserTab, kind: Str) {
  tab.click("Add")
  tab.click(role(:menuitem, kind))
}

pub fn reset_to_before(tab: BrowserTab) {
  tab.click("Reset to Before")
  tab.click("Reset")
}

// The line of "What changed" that the example starts with.
pub const washer_moved = "Washer: moved 4.5 m, new standing spot"

// The floor is square, and `metres` is the length of a side.
pub fn start_empty_floor(tab: BrowserTab, metres: Str) {
  tab.click("New")
  tab.click("An empty floor")
  for field in ["Floor width, m", "Floor depth, m"] { enter(tab, field, metres) }
}

// The focus is left in the new job's name.
pub fn add_job(tab: BrowserTab, station: Str) {
  tab.click("Select {station}")
  tab.click("Add an occasional job")
}
