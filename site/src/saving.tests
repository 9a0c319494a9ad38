// What the browser keeps of a study, and the screen that the page opens on.
import json
import random
import test_tabs { css, open_blank_tab, open_tab, wait }
import ./helpers {
  enter, figures, go_to_sheet, open_example, open_file, open_study, place_of, save_elsewhere,
  showing, study_of, triangle_study,
}
import ./rules/fixtures { closer_twins, sampled_cell, twins }
import ./rules/study { Study }

with test_tabs

// A test can't kill the browser, so this does what that can do, and takes back the writes to
// :local.
test "a change outlasts a browser that's killed" {
  tab = open_study(triangle_study(), screen: "After")
  on_disk = tab.stored(:local, "study")
  tab.press_in("Gauge on the floor", "left")
  tab.store(:local, "study", on_disk, is_heard: false)
  tab.reload()
  expect place_of(tab, "Gauge") == "translate(540 530)"
}

test "a study that an earlier version of the page saved is carried on with" {
  tab = open_blank_tab()
  tab.store(:local, "study", json.encode(triangle_study()))
  tab.visit("/")
  for place in ["translate(550 530)", "translate(540 530)"] {
    expect place_of(tab, "Gauge") == place
    tab.press_in("Gauge on the floor", "left")
    tab.reload()
  }
}

test "a time that's corrected after a reload isn't taken for a proposal" {
  tab = open_study(study_of(twins()))
  expect showing(tab) == "Before"
  enter(tab, "Running time at A", "50")
  sheet = go_to_sheet(tab)
  expect tab.texts(css(".half .cycle-line")) == ["Cycle 56.0 s", "Cycle 56.0 s"]
  expect sheet.changes().is_empty()
  tab.click("After")
  tab.press_in("B on the floor", "left")
  tab.reload()
  expect showing(tab) == "After"
}

type Arrival = reload | older_version | file | after_a_crash

test "however a study arrives, it opens in After just if it has a proposal" {
  set_time_limit(120s)
  plain = study_of(twins())
  proposed = Study { ..plain, after: closer_twins() }
  (arriving, earlier, expected) = each((plain, proposed, "Before"), (proposed, plain, "After"))
  tab = open_study(earlier)
  match each(Arrival.reload, Arrival.older_version, Arrival.file, Arrival.after_a_crash) {
    :reload => {
      tab.click(each("Before", "After", "Sheet"))
      save_elsewhere(tab, arriving)
      tab.reload()
    }
    :older_version => {
      tab.store(:unsent, "study", none)
      tab.store(:local, "study", json.encode(arriving))
      tab.reload()
    }
    :file => {
      open_file(tab, "Twins.json", json.encode(arriving).bytes)
      tab.click("Replace")
    }
    // What a crash took comes back a moment after the page opens, as another tab's write would.
    :after_a_crash => save_elsewhere(tab, arriving)
  }

  expect showing(tab) == expected
}

test "another tab's proposal doesn't change the screen of one that's in use" {
  tab = open_study(triangle_study())
  if each(true, false) { wait(3s) } else { tab.press_in("Washer on the floor", "left") }
  other = open_tab("/")
  other.click("After")
  other.press_in("Gauge on the floor", "left")
  expect showing(tab) == "Before"
}

const warning = "The study that this browser kept can't be read. Your next change will replace it."

test "a saved study that can't be read doesn't vanish without a word" {
  tab = open_example()
  tab.store(:unsent, "study", json.encode(triangle_study()).replace(`"speed":100`, `"speed":0`))
  tab.reload()
  expect tab.is_visible(warning)
  tab.press_in("Gauge on the floor", "left")
  expect not tab.is_visible(warning)
}

test "whatever the browser kept is either shown, or reported and handed back whole" (seed: u32) {
  set_time_limit(120s)
  var rng = random.new(seed)
  sound = json.encode(triangle_study())
  at = rng.below(sound.size)
  stray = ["", "9", "x"][rng.below(3)]
  rest = if rng.below(4) == 0 { "" } else { sound[at..] }
  kept = "{sound[..at]}{stray}{rest}"
  tab = open_example()
  tab.store(if rng.below(2) == 0 { :local } else { :unsent }, "study", kept)
  tab.reload()
  if json.try_decode<Study>(kept) is some(study) {
    expect tab.value("Name of the cell") == study.title and not tab.is_visible(warning)
  } else {
    expect tab.is_visible(warning)
    tab.click("Download what was kept")
    expect tab.downloads()[0].body == kept.bytes
  }
}

test "a study from before there were jobs still opens" {
  piece = `{"id":1,"kind":"grinder","name":"A","x":100,"y":40,"width":180,"depth":130,"job":{"stand":{"side":"south","along":90},"hand":60,"run":400}}`
  tab = open_example()
  tab.store(
    :unsent,
    "study",
    `{"title":"Old","before":{"width":500,"depth":500,"pieces":[` + piece + "]}}",
  )
  tab.reload()
  expect figures(tab) == ["46.0 s", "78.3", "0"]
}

test "a saved job whose numbers are out of range is refused" {
  saved = json.encode(study_of(sampled_cell()))
  (good, bad) = each((`"once_in":5`, `"once_in":1`), (`"hand":400`, `"hand":36001`))
  expect json.try_decode<Study>(saved) is not none
  expect json.try_decode<Study>(saved.replace(good, bad)) is none
}
