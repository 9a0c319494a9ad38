import test_tabs
import ../helpers { open_triangle, place_of }

with test_tabs

// A test can't kill the browser, so this does what that can do, and takes back the writes to
// :local.
test "a change outlasts a browser that's killed" {
  tab = open_triangle()
  on_disk = tab.stored(:local, "study")
  tab.press_in("Gauge on the floor", "left")
  tab.store(:local, "study", on_disk, is_heard: false)
  tab.reload()
  expect place_of(tab, "Gauge") == "translate(540 530)"
}
