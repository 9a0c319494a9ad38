import json
import test_tabs { BrowserTab, css, open_tab, role }
import ./rules/fixtures { triangle }
import ./rules/study { Study }

pub fn triangle_study() -> Study { Study { title: "Triangle", before: triangle() } }

// The page as someone finds it when they come back to this study.
pub fn come_back_to(study: Study) -> BrowserTab {
  tab = open_tab("/")
  tab.store(:unsent, "study", json.encode(study))
  tab.reload()
  tab
}

// After is showing.
pub fn open_with(study: Study) -> BrowserTab {
  tab = come_back_to(study)
  if study.after is none { tab.click("After") }
  tab
}

pub fn open_triangle() -> BrowserTab { open_with(triangle_study()) }

pub fn showing(tab: BrowserTab) -> Text { tab.texts(css(`[role=tab][aria-selected="true"]`))[0] }

// The cycle, the average cycle if there are jobs, the parts an hour and the steps.
pub fn figures(tab: BrowserTab) -> List<Text> { tab.texts(css(".figures .amount")) }

pub fn verdict(tab: BrowserTab) -> List<Text> { tab.texts(css(".verdict > *")) }

// An attribute of each of a run of siblings.
pub fn attributes(tab: BrowserTab, selector: Str, name: Str) -> List<Text> {
  List.filled_by(tab.count(css(selector)), i => {
    tab.attribute(css("{selector}:nth-of-type({i + 1})"), name) else ""
  })
}

// Where a piece is drawn.
pub fn place_of(tab: BrowserTab, name: Str) -> Text? {
  tab.attribute("{name} on the floor", "transform")
}

pub fn enter(tab: BrowserTab, field: Str, text: Str) {
  tab.type(field, text)
  tab.press("enter")
}

// Presses Tab until the target has the focus. Returns false if it never does.
pub fn tab_to(tab: BrowserTab, target: Str) -> Bool {
  for _ in 0..100 {
    if tab.is_focused(target) { return true }
    tab.press("tab")
  }

  false
}

// The opening example, with Before showing.
pub fn open_before() -> BrowserTab {
  tab = open_tab("/")
  tab.click("Before")
  tab
}

pub fn select(tab: BrowserTab, screen: Str, name: Str) {
  tab.click(screen)
  tab.press_in("{name} on the floor", "enter")
}

pub fn copy_over(tab: BrowserTab, name: Str) {
  select(tab, "Before", name)
  tab.click("Copy to After")
}

pub const box_fields: List<Text> = ["Width, m", "Depth, m", "Left edge, m", "Top edge, m"]

// `box` has an entry for each of `box_fields`.
pub fn add(tab: BrowserTab, screen: Str, kind: Str, name: Str, box: [Str]) {
  tab.click(screen)
  tab.click("Add")
  tab.click(role(:menuitem, kind))
  enter(tab, "Name", name)
  for i, field in box_fields { enter(tab, field, box[i]) }
}

pub fn on_sheet(tab: BrowserTab, selector: Str) -> List<Text> {
  tab.click("Sheet")
  tab.texts(css(selector))
}

pub fn output(tab: BrowserTab) -> Text { on_sheet(tab, ".findings li")[1] }

pub fn listed(tab: BrowserTab) -> List<Text> { on_sheet(tab, ".changes li") }

pub const washer_moved = "Washer: moved 4.5 m, new standing spot"

// The floor is square, and `metres` is the length of a side.
pub fn open_empty_floor(metres: Str) -> BrowserTab {
  tab = open_tab("/")
  tab.click("New")
  tab.click("An empty floor")
  for field in ["Floor width, m", "Floor depth, m"] { enter(tab, field, metres) }
  tab
}
