import ./samples { corner, corner_runs, corner_with, long, portable, truck, trunk }

test "a branch has a load on each phase that it has" {
  checked = plan.check(corner(), corner_runs())
  expect of_generator(checked, truck) == Branch { loads: [950, 1000, 900], limit: 3200 }
  expect of_generator(checked, portable) == Branch { loads: [400, none, none], limit: 1600 }
  expect of_run(checked, 3) == Branch { loads: [none, 1000, none], limit: 1600 }
}

test "an idle line counts toward the gap, and a missing one doesn't" {
  expect Branch { loads: [700, 500, 0], limit: 1000 }.gap() == 700
  expect Branch { loads: [700, 500, none], limit: 1000 }.gap() == 200
}

test "the share that's used is rounded up" {
  expect Branch { loads: [1, 500, none], limit: 1000 }.percent_used() == 50
  expect Branch { loads: [1, 501, none], limit: 1000 }.percent_used() == 51
  expect Branch { loads: [0, none, none], limit: 0 }.percent_used() == 0
}

test "the spare cables are those in no run" {
  site = corner_with(`"amps": 32, "count": 2`, `"amps": 32, "count": 5`)
  checked = plan.check(site, corner_runs())
  expect spare_cables(checked, trunk) == 3 and spare_cables(checked, long) == 0
}
