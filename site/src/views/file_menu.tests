import json
import test_tabs { css, open_tab }
import ../helpers { figures, open_triangle, triangle_study, verdict }

with test_tabs

const chooser = "input[type=file]"

test "a study that's downloaded opens in another member's browser" {
  tab = open_triangle()
  tab.click("Download")
  file = tab.downloads()[0]
  other = open_tab("/", browser: "other")
  other.add_file(file.name, "application/json", file.body)
  other.type(css(chooser), "Triangle.json")
  expect figures(other) == ["27.0 s", "133.3", "17"]
}

test "a file that breaks a rule is refused" {
  (good, bad) = each(
    (`"x":150`, `"x":500`),
    (`"y":530`, `"y":601`),
    (`"speed":100`, `"speed":0`),
    (`"id":2`, `"id":1`),
    (`{`, `[`),
  )
  tab = open_triangle()
  tab.add_file(
    "bad.json",
    "application/json",
    json.encode(triangle_study()).replace(good, bad).bytes,
  )
  tab.type(css(chooser), "bad.json")
  expect tab.is_visible("bad.json isn't a study that this page can open.")
  expect figures(tab)[0] == "27.0 s"
}

test "a circle's own work is replaced only once they agree, and undo brings it back" {
  tab = open_triangle()
  for answer in ["Cancel", "Replace"] {
    expect tab.count(css(".piece")) == 3
    tab.click("New")
    tab.click("An empty floor")
    tab.click(answer)
  }

  expect tab.count(css(".piece")) == 0 and tab.attribute("Before", "aria-selected") == "true"
  tab.click("Undo")
  expect tab.count(css(".piece")) == 3
}

test "the finished example is paced by its bore grinder" {
  tab = open_tab("/")
  tab.click("New")
  tab.click("The example, as a U-shaped cell")
  expect verdict(tab)[0] == "Bore grinder sets the pace"
}
