// Every field that refuses an entry says what it takes, and takes what it says.
import test_tabs { css, role }
import ./helpers { add_job, enter, figures, open_study, saved_text, study_of, triangle_study }
import ./rules/fixtures { sampled_cell }
import ./typed_fields { Limits, number_fields }

with test_tabs

const precisions: List<Text> = [
  "a whole number",
  "up to one decimal place",
  "up to two decimal places",
]

fn written(number: F64) -> Text { number.to_fixed(3).without_trailing_zeros() }

test "a number field says what it takes just when it refuses an entry" {
  set_time_limit(120s)
  field = number_fields[each(0..number_fields.size)]
  Limits { least, most, unit, places } = field.limits else panic("it's a number")
  step = [1.0, 0.1, 0.01][places]
  takes = "{field.label}: Enter from {written(least)} to {written(most)} {unit}. Use {precisions[places]}."
  tab = open_study(triangle_study(), screen: "After")
  add_job(tab, "Gauge")
  for entry in [most, least, least + step] {
    enter(tab, field.label, written(entry))
    expect not tab.screen().contains(takes) and not tab.screen().contains("isn't valid")
  }

  kept = saved_text(tab)
  var refused: List<Text> = ["abc", "1 m"]
  for entry in [least - step, most + step, least + step / 2.0] { refused.push(written(entry)) }

  if field != :takt { refused.push("") }
  for entry in refused {
    expect not tab.screen().contains(takes)
    enter(tab, field.label, entry)
    expect tab.screen().contains(takes) and saved_text(tab) == kept
    tab.press("tab")
    if not entry.is_empty() { tab.click(css(`[role=alert] button`)) }
  }
}

test "a name that's refused says what it takes too" {
  tab = open_study(triangle_study(), screen: "After")
  add_job(tab, "Gauge")
  label = each("Name", "Job name")
  enter(tab, label, each("", "  ", "x".repeat(41)))
  expect tab.screen().split_text("{label}: Enter 1 to 40 characters.").size == 2
}

test "full-width digits are taken" {
  tab = open_study(triangle_study(), screen: "After")
  add_job(tab, "Gauge")
  enter(tab, "Hand time at Gauge", "５．５")
  expect figures(tab)[0] == "26.5 s"
}

test "a time that makes no sense isn't kept" {
  set_time_limit(120s)
  tab = open_study(triangle_study(), screen: "After")
  enter(tab, "Hand time at Washer", each("", "0", "-3", "soon", "3600.1", "1.25"))
  tab.click("Select Gauge")
  expect figures(tab)[0] == "27.0 s" and tab.value("Hand time at Washer") == "4.0"
}

test "a time that isn't a number is refused with what the field takes" {
  tab = open_study(triangle_study(), screen: "After")
  enter(tab, "Hand time at Washer", "abc")
  expect tab.has_text(role(:alert), "Hand time at Washer: Enter from 0.1 to 3600 seconds.")
}

test "an N that's refused leaves the job as it was, and the field says what it takes" {
  tab = open_study(study_of(sampled_cell()))
  tab.click("Select Gauge")
  enter(tab, "Once in, cycles", each("1", "1001", "2.5"))
  expect tab.screen().contains("Once in, cycles: Enter from 2 to 1000 cycles. Use a whole number.")
  expect figures(tab)[1] == "49.6 s"
}
