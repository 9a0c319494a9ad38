import json
import test_tabs { css }
import ../helpers {
  enter, figures, open_example, open_file, open_study, pass_on_as_a_file, saved_text,
  triangle_study, verdict,
}

with test_tabs

test "a study that's downloaded opens in another member's browser" {
  tab = open_study(triangle_study(), screen: "After")
  expect figures(pass_on_as_a_file(tab)) == ["27.0 s", "133.3", "17"]
  expect tab.downloads()[0].name == "Triangle.json"
}

test "a file that breaks a rule is refused" {
  (good, bad) = each(
    (`"x":150`, `"x":500`),
    (`"y":530`, `"y":601`),
    (`"speed":100`, `"speed":0`),
    (`"id":2`, `"id":1`),
    (`{`, `[`),
  )
  tab = open_study(triangle_study(), screen: "After")
  open_file(tab, "bad.json", json.encode(triangle_study()).replace(good, bad).bytes)
  expect tab.is_visible("bad.json isn't a study that this page can open.")
  expect figures(tab)[0] == "27.0 s"
}

test "a circle's own work is replaced only once they agree, and undo brings it back" {
  tab = open_study(triangle_study(), screen: "After")
  for answer in ["Cancel", "Replace"] {
    expect tab.count(css(".piece")) == 3
    tab.click("New")
    tab.click("An empty floor")
    tab.click(answer)
  }

  expect tab.count(css(".piece")) == 0 and tab.attribute("Before", "aria-selected") == "true"
  tab.click("Undo")
  expect tab.count(css(".piece")) == 3
}

test "the finished example is paced by its bore grinder" {
  tab = open_example()
  tab.click("New")
  tab.click("The example, as a U-shaped cell")
  expect verdict(tab)[0] == "Bore grinder sets the pace"
}

test "a download is named after the cell, unless that's blank" {
  tab = open_example()
  tab.click("Download")
  enter(tab, "Name of the cell", "   ")
  tab.click("Download")
  expect tab.downloads().map(it => it.name) == ["Inner ring cell.json", "Work cell.json"]
}

// People have files like this, so its keys can't follow a change of names in the code.
const old_file = `{"title":"Old","before":{"width":500,"depth":500,"pieces":[{"id":1,"kind":"grinder","name":"A","x":100,"y":40,"width":180,"depth":130,"job":{"stand":{"side":"south","along":90},"hand":60,"run":400,"occasional":{"name":"Dress","hand":0,"run":250,"once_in":20,"is_job_only":false}}}]},"gait":{"speed":100,"step_length":70},"shift_minutes":460}`

test "a file that an earlier version wrote opens, and is saved and downloaded in the same form" {
  tab = open_example()
  open_file(tab, "Old.json", old_file.bytes)
  expect figures(tab)[..2] == ["46.0 s", "47.3 s"]
  tab.click("Download")
  expect tab.downloads()[0].text() == old_file and saved_text(tab) == old_file
}
