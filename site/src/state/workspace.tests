import json
import test_tabs { open_blank_tab, open_tab, role }
import ../helpers { open_triangle, place_of, triangle_study }

with test_tabs

// A test can't kill the browser, so this does what that can do, and takes back the writes to
// :local.
test "a change outlasts a browser that's killed" {
  tab = open_triangle()
  on_disk = tab.stored(:local, "study")
  tab.press_in("Gauge on the floor", "left")
  tab.store(:local, "study", on_disk, is_heard: false)
  tab.reload()
  expect place_of(tab, "Gauge") == "translate(540 530)"
}

test "a study that an earlier version of the page saved is carried on with" {
  tab = open_blank_tab()
  tab.store(:local, "study", json.encode(triangle_study()))
  tab.visit("/")
  for place in ["translate(550 530)", "translate(540 530)"] {
    expect place_of(tab, "Gauge") == place
    tab.press_in("Gauge on the floor", "left")
    tab.reload()
  }
}

const warning = "The study that this browser kept can't be read, so the example is showing."

test "a saved study that can't be read doesn't vanish without a word" {
  tab = open_tab("/")
  tab.store(:unsent, "study", json.encode(triangle_study()).replace(`"speed":100`, `"speed":0`))
  tab.reload()
  expect tab.is_visible(warning)
}
