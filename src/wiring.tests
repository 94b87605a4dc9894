import ./samples { corner, corner_runs, corner_with, portable, truck }
import ./site { Bank, Unit }

test "a run and a generator carry everything downstream" {
  site = corner()
  runs = corner_runs()
  expect [0, 1, 2].map(on => run_load(site, runs, 0, on)) == [950, 1000, 900]
  expect [0, 1, 2].map(on => run_load(site, runs, 3, on)) == [0, 1000, 0]
  expect [0, 1, 2].map(on => generator_load(site, runs, truck, on)) == [950, 1000, 900]
  expect [0, 1, 2].map(on => generator_load(site, runs, portable, on)) == [400, 0, 0]
}

test "three-phase equipment draws from every phase" {
  var site = corner()
  site.units[2] = Unit { ..site.units[2], kind: :equipment(700, :other), banks: [] }
  expect [0, 1, 2].map(on => generator_load(site, corner_runs()[..1], truck, on)) == [700, 700, 700]
}

test "a single-phase box passes on the phase that it's plugged into" {
  var site = corner_with(`"connector": "CEE32"`, `"connector": "NBR20", "phase": 3`)
  box = copy site.units[2]
  banks = box.banks.map(bank => Bank { ..bank, phase: none })
  site.units[2] = Unit { ..box, inlet: banks[0].connector, banks }
  expect [0, 1, 2].map(on => run_load(site, corner_runs(), 0, on)) == [0, 0, 2850]
}

test "the cables lead back to a generator" {
  runs = corner_runs()
  expect generator(runs, 4) == truck and generator(runs, 5) == portable
  expect path_length(corner(), runs, 4) == 10_000 and path_length(corner(), runs, 5) == 1000
}
