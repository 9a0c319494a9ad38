import test_tabs { BoundingBox, BrowserTab, css }
import ../helpers { enter, open_example, open_study, rows, triangle_study }
import ../rules/fixtures { triangle, with_times }
import ../rules/study { Study }

with test_tabs

// Where a line starts and ends, across the chart.
fn ends_of(tab: BrowserTab, row: Int, kind: Str) -> Text {
  line = css(".combination .rows > g:nth-of-type({row}) .{kind}")
  "{tab.attribute(line, "x1") else ""} {tab.attribute(line, "x2") else ""}"
}

test "the chart puts work, walking, waiting and running where they happen" {
  tab = open_study(triangle_study(), screen: "After")

  // The washer makes the cycle 50 s, so each second is 2% of the chart.
  enter(tab, "Running time at Washer", "46")
  enter(tab, "Takt time, s", "40")
  expect [1, 2, 3].map(row => ends_of(tab, row, "work")) == ["0% 10%", "64% 72%", "78% 90%"]
  expect [1, 2, 3].map(row => ends_of(tab, row, "walk")) == ["10% 18%", "72% 78%", "90% 100%"]
  expect ends_of(tab, 2, "wait") == "18% 64%" and tab.count(css(".combination .wait")) == 1
  expect ends_of(tab, 1, "run") == "10% 50%"
  expect ends_of(tab, 2, "run:not(.wrapped)") == "72% 100%"
    and ends_of(tab, 2, "wrapped") == "0% 64%"
  expect tab.attribute(css(".rows > g:first-of-type .walk"), "y2") == "22"
  expect tab.attribute(css(".rows > g:last-of-type .walk"), "y2") == "-44"
  expect tab.texts(css(".combination li")) == ["1 Grinder", "2 Washer", "3 Gauge"]
  expect tab.attribute(css(".axis text", text: "30 s"), "x") == "60%"
  expect tab.attribute(css(".takt-line line"), "x1") == "80%"
  expect (tab.attribute(css(".combination svg"), "aria-label") else "").contains(
    "Washer: wait 23.0 s, work 4.0 s, walk 3.0 s."
  )

  // Before is drawn to the same scale.
  tab.click("Before")
  expect tab.attribute(css(".cycle-line line"), "x1") == "54%"
}

fn expect_clear_labels(tab: BrowserTab, chart: Str) {
  for (label, other) in [("cycle", "takt"), ("takt", "cycle")] {
    words = tab.bounding_box(css("{chart} .{label}-line text"))
    line = tab.bounding_box(css("{chart} .{other}-line line"))

    // A line's box has no width.
    expect not words.overlaps(BoundingBox { ..line, x: line.x - 0.5, width: line.width + 1.0 })
  }
}

test "the example's takt line doesn't run through its cycle's label" {
  expect_clear_labels(open_example(), ".chart")
}

test "each label is clear of the other's line, wherever the takt time falls" {
  set_time_limit(120s)

  // The cycle is 27 s in Before, and 30 s in After.
  after = with_times(triangle(), 2, 40, 260)
  tab = open_study(Study {
    ..triangle_study(),
    after,
    takt: each(1, 250, 269, 270, 271, 285, 300, 320, 540),
  })

  expect_clear_labels(tab, ".chart")
  tab.click("Sheet")
  for half in [".is-before", ".is-after"] { expect_clear_labels(tab, half) }
}

test "the charts have a takt line up to twice the longer cycle, and beyond that just the verdict" {
  set_time_limit(120s)
  (takt, lines) = each(("114.0", 1), ("114.1", 0))
  tab = open_example()
  enter(tab, "Takt time, s", takt)
  expect tab.count(css(".chart .takt-line")) == lines
  tab.click("Sheet")
  for half in [".is-before", ".is-after"] {
    expect tab.count(css("{half} .takt-line")) == lines
    expect tab.texts(css("{half} p.takt")) == ["Meets the takt time of {takt} s"]
  }
}
