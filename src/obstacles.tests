import ./samples { corner_with }

test "a load that's exactly at a limit is no obstacle" {
  expect find(corner_with("3.5", "16")).is_empty()
  expect find(corner_with(`"meters": 25, "amps": 20`, `"meters": 25, "amps": 12.5`)).is_empty()
  expect find(corner_with(`"phase_amps": 40`, `"phase_amps": 6.88`)).is_empty()
  expect find(corner_with(`"phase_amps": 40`, `"phase_amps": 6.87`))
    == ["Over all phases, the equipment draws 32.5 A, and the generators may give 32.47 A."]
}

test "three-phase equipment counts three times, and needs its own kind of outlet and cable" {
  expect find(corner_with(`"inlet": "NBR20", "amps": 10`, `"inlet": "CEE32", "amps": 30`)) == [
    "Over all phases, the equipment draws 112.5 A, and the generators may give 112 A.",
    "Subwoofer: no three-phase outlet may carry its 30 A.",
  ]

  var site = corner_with(`"inlet": "NBR20", "amps": 10`, `"inlet": "CEE32", "amps": 10`)
  site.stock[samples.trunk].count = 0
  expect find(site) == ["Subwoofer: no cable that ends in CEE32 may carry its 10 A."]
}
