// Every field that's typed in, as the triangle's page has them once its gauge has a job. The limits
// are written out here, and not taken from the code that they check.
import test_tabs { css }
import ./helpers { add_job, open_study, triangle_study }

with test_tabs

pub data Limits { least: F64, most: F64, unit: Text, places: Int }

fn seconds(least: F64) -> Limits { Limits { least, most: 3600.0, unit: "seconds", places: 1 } }

fn metres(least: F64, most: F64) -> Limits { Limits { least, most, unit: "metres", places: 2 } }

fn whole(least: F64, most: F64, unit: Str) -> Limits { Limits { least, most, unit, places: 0 } }

const speeds = Limits { least: 0.1, most: 3.0, unit: "metres a second", places: 2 }

// Each takes its `entry`, and takes it with a 2 on the end too. Only a number has `limits`.
pub table Field | label: Str              | entry: Str | limits: Limits? {
  hand          | "Hand time at Gauge"    | "9"        | seconds(0.1)
  run           | "Running time at Gauge" | "9"        | seconds(0.0)
  piece_name    | "Name"                  | "Gauge 1"  | none
  width         | "Width, m"              | "1.1"      | metres(0.1, 30.0)
  depth         | "Depth, m"              | "1.1"      | metres(0.1, 30.0)
  left          | "Left edge, m"          | "5.1"      | metres(0.0, 30.0)
  top           | "Top edge, m"           | "5.1"      | metres(0.0, 30.0)
  along         | "From its left, m"      | "0.1"      | metres(0.0, 30.0)
  job_name      | "Job name"              | "Job 1"    | none
  job_hand      | "Job's hand time, s"    | "9"        | seconds(0.0)
  job_run       | "Job's running time, s" | "9"        | seconds(0.0)
  once_in       | "Once in, cycles"       | "9"        | whole(2.0, 1000.0, "cycles")
  cell_name     | "Name of the cell"      | "Line 1"   | none
  floor_width   | "Floor width, m"        | "11.1"     | metres(2.0, 30.0)
  floor_depth   | "Floor depth, m"        | "11.1"     | metres(2.0, 30.0)
  speed         | "Walking speed, m/s"    | "1.1"      | speeds
  step          | "Step length, m"        | "1.1"      | metres(0.2, 1.5)
  shift         | "Shift, minutes"        | "90"       | whole(1.0, 1440.0, "minutes")
  takt          | "Takt time, s"          | "9"        | seconds(0.1)
}

pub const number_fields: List<Field> = Field.all.filter(it => it.limits is not none)

test "the table has every field that's typed in, and the limits of every number" {
  tab = open_study(triangle_study(), screen: "After")
  add_job(tab, "Gauge")

  // The other two stations have two fields each.
  typed_in = css("input:not([type=checkbox], [type=range], [type=file]), textarea")
  expect tab.count(typed_in) == Field.all.size + 4
  expect tab.count(css("input[inputmode]")) == number_fields.size + 4
}
