import test_tabs { css, wait }
import ../helpers { enter, open_study, triangle_study }

with test_tabs

const slider = "Moment in the cycle"

test "the floor shows what's happening at the chosen moment" {
  tab = open_study(triangle_study(), screen: "After")
  enter(tab, "Running time at Washer", "46")
  tab.type(slider, "70")
  expect tab.texts(css(".caption")) == ["7.0 s · Walking to Washer"]
  expect tab.attribute(css(".person"), "transform") == "translate(400 200) rotate(0)"
  expect tab.attribute(css(".running.kind-grinder .done"), "width") == "8"
  expect tab.attribute(css(".playhead"), "x1") == "14%"
  tab.type(slider, "319")
  expect tab.texts(css(".caption")) == ["31.9 s · Waiting for Washer"]
  expect tab.count(css(".running")) == 1
  tab.type(slider, "320")
  expect tab.texts(css(".caption")) == ["32.0 s · Working at Washer"]
  expect tab.count(css(".running")) == 0

  // The cycle is now over before that moment.
  tab.click("Undo")
  expect tab.texts(css(".caption")) == ["0.0 s · Working at Grinder"]
}

test "the cycle plays at the chosen speed, goes round again, and pauses" {
  tab = open_study(triangle_study(), screen: "After")
  tab.set_frame_rate(20)
  tab.click("Play")
  wait(4s)
  expect tab.has_text(css(".caption"), "Working at Gauge")
  tab.type("Playing speed", "1×")
  wait(10s)
  expect tab.has_text(css(".caption"), "Working at Grinder")
  tab.click("Pause")
  wait(10s)
  expect tab.has_text(css(".caption"), "Working at Grinder")
}
