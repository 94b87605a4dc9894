import ./planner
import ./report
import ./samples { shared_strip_json, tower_json, with_measured }
import ./site_file

fn report_for(source: Str, ways: [(Str, Str, Str)]) -> Text {
  report.write(planner.make_plan(site_file.read(with_measured(source, ways))))
}

fn warnings(text: Str) -> List<Str> { text.lines().filter(line => line.starts_with("WARNING")) }

test "once the other way is measured too, the plan takes the detour" {
  text = report_for(tower_json, [("Truck", "Tower", "90"), ("Strip", "Tower", "89")])
  expect text.contains("\nTruck  1: NBR20 L1  Tower   92 m  Reel #1 (100 m)\n")
  expect warnings(text) == [
    "WARNING: no equipment is marked as main vocals.",
    "WARNING: no equipment is marked as backup vocals.",
  ]
}

test "each pair that's cut short gets a line, and nothing else changes" {
  text = report_for(shared_strip_json, [
    ("Tower", "Lead vocals", "40"),
    ("Truck", "Strip", "8"),
    ("Truck", "Tower", "20.51"),
  ])
  expect text.lines()[..3] == [
    "POWER PLAN: 4 runs, 4 cables, 38 m",
    "WARNING: Tower and Lead vocals are 40 m apart as measured, but the plan links them in 14.5 m. Measure Strip to Lead vocals, Strip to Tower.",
    "WARNING: Truck and Tower are 20.51 m apart as measured, but the plan links them in 20.5 m. Measure Strip to Tower.",
  ]
  expect text.lines()[3..] == report_for(shared_strip_json, []).lines()[1..]
}

test "an equal sum gives no warning, and nor does a pair on two generators" {
  expect report_for(shared_strip_json, [
    ("Truck", "Tower", "20.5"),
    ("Lead vocals", "Spare vocals", "200"),
  ]) == report_for(shared_strip_json, [])
}

test "there's no warning if every run of the link was measured" {
  text = report_for(shared_strip_json, [
    ("Truck", "Tower", "60"),
    ("Truck", "Strip", "8"),
    ("Tower", "Strip", "13"),
  ])
  expect text.contains("\nStrip     2: NBR20     Tower          15 m  Long #1 (20 m)\n")
  expect warnings(text).is_empty()
}

test "a pair is named in the order entered, and spelled as in the rest of the plan" {
  expect report_for(tower_json, [(" TOWER", "truck ", "90")]).lines()[3]
    == "WARNING: Tower and Truck are 90 m apart as measured, but the plan links them in 15 m. Measure Truck to Strip, Strip to Tower."
}
