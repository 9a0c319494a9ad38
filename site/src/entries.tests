// Every field that refuses an entry says what it takes, and takes what it says.
import test_tabs { css }
import ./helpers { add_job, enter, figures, open_study, triangle_study }

with test_tabs

table Field   | label: Str              | least: F64 | most: F64 | unit: Str         | places: Int {
  hand        | "Hand time at Gauge"    | 0.1        | 3600.0    | "seconds"         | 1
  run         | "Running time at Gauge" | 0.0        | 3600.0    | "seconds"         | 1
  job_hand    | "Job's hand time, s"    | 0.0        | 3600.0    | "seconds"         | 1
  job_run     | "Job's running time, s" | 0.0        | 3600.0    | "seconds"         | 1
  once_in     | "Once in, cycles"       | 2.0        | 1000.0    | "cycles"          | 0
  width       | "Width, m"              | 0.1        | 30.0      | "metres"          | 2
  depth       | "Depth, m"              | 0.1        | 30.0      | "metres"          | 2
  left        | "Left edge, m"          | 0.0        | 30.0      | "metres"          | 2
  top         | "Top edge, m"           | 0.0        | 30.0      | "metres"          | 2
  along       | "From its left, m"      | 0.0        | 30.0      | "metres"          | 2
  floor_width | "Floor width, m"        | 2.0        | 30.0      | "metres"          | 2
  floor_depth | "Floor depth, m"        | 2.0        | 30.0      | "metres"          | 2
  speed       | "Walking speed, m/s"    | 0.1        | 3.0       | "metres a second" | 2
  step        | "Step length, m"        | 0.2        | 1.5       | "metres"          | 2
  shift       | "Shift, minutes"        | 1.0        | 1440.0    | "minutes"         | 0
  takt        | "Takt time, s"          | 0.1        | 3600.0    | "seconds"         | 1
}

const precisions: List<Text> = [
  "a whole number",
  "up to one decimal place",
  "up to two decimal places",
]

fn written(number: F64) -> Text { number.to_fixed(3).without_trailing_zeros() }

test "the table above has every number field" {
  tab = open_study(triangle_study(), screen: "After")
  add_job(tab, "Gauge")

  // The other two stations have two fields each.
  expect tab.count(css("input[inputmode]")) == Field.all.size + 4
}

test "a number field says what it takes just when it refuses an entry" {
  set_time_limit(120s)
  field = Field.all[each(0..Field.all.size)]
  step = [1.0, 0.1, 0.01][field.places]
  takes = "{field.label}: Enter from {written(field.least)} to {written(field.most)} {field.unit}. Use {precisions[field.places]}."
  tab = open_study(triangle_study(), screen: "After")
  add_job(tab, "Gauge")
  for entry in [field.most, field.least, field.least + step] {
    enter(tab, field.label, written(entry))
    expect not tab.screen().contains(takes) and not tab.screen().contains("isn't valid")
  }

  kept = tab.stored(:unsent, "study")
  var refused: List<Text> = ["abc", "1 m"]
  for entry in [field.least - step, field.most + step, field.least + step / 2.0] {
    refused.push(written(entry))
  }

  if field != :takt { refused.push("") }
  for entry in refused {
    expect not tab.screen().contains(takes)
    enter(tab, field.label, entry)
    expect tab.screen().contains(takes) and tab.stored(:unsent, "study") == kept
    tab.press("tab")
    if not entry.is_empty() { tab.click(css(`[role=alert] button`)) }
  }
}

test "a name that's refused says what it takes too" {
  tab = open_study(triangle_study(), screen: "After")
  add_job(tab, "Gauge")
  label = each("Name", "Job name")
  enter(tab, label, each("", "  ", "x".repeat(41)))
  expect tab.screen().split_text("{label}: Enter 1 to 40 characters.").size == 2
}

test "full-width digits are taken" {
  tab = open_study(triangle_study(), screen: "After")
  add_job(tab, "Gauge")
  enter(tab, "Hand time at Gauge", "５．５")
  expect figures(tab)[0] == "26.5 s"
}
