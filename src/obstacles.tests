import ./samples {
  cavaquinho, corner_with, far_speakers, lead_vocals, portable, subwoofer, tied_corner, truck,
}

test "a load that's exactly at a limit is no obstacle" {
  expect find(corner_with("3.5", "16")).is_empty()
  expect find(corner_with(`"meters": 25, "amps": 20`, `"meters": 25, "amps": 12.5`)).is_empty()
  expect find(corner_with(`"phase_amps": 40`, `"phase_amps": 6.88`)).is_empty()
  expect find(corner_with(`"phase_amps": 40`, `"phase_amps": 6.87`))
    == ["Over all phases, the equipment draws 32.5 A, and the generators may give 32.47 A."]
}

test "three-phase equipment counts three times, and needs its own kind of outlet and cable" {
  expect find(corner_with(`"inlet": "NBR20", "amps": 10`, `"inlet": "CEE32", "amps": 30`)) == [
    "Over all phases, the equipment draws 112.5 A, and the generators may give 112 A.",
    "Subwoofer: no three-phase outlet may carry its 30 A.",
  ]

  var site = corner_with(`"inlet": "NBR20", "amps": 10`, `"inlet": "CEE32", "amps": 10`)
  site.stock[samples.trunk].count = 0
  expect find(site) == ["Subwoofer: no cable that ends in CEE32 may carry its 10 A."]
}

test "tied equipment may draw all that its generator may give, and three-phase counts three times" {
  var site = corner_with(`"inlet": "NBR20", "amps": 10`, `"inlet": "CEE32", "amps": 6`)
  site.units[truck].kind = :generator(1000, 3)
  site.units[portable].kind = :generator(4000, 1)
  for unit in [subwoofer, lead_vocals] { site.units[unit].tied_to = truck }
  expect find(site).is_empty()

  site.units[lead_vocals].kind = :equipment(650, :main_vocals)
  expect find(site)
    == ["Over all phases, the equipment tied to Truck draws 24.5 A, and Truck may give 24 A."]
}

test "reasons about ties come last, by generator, and name each system's first piece that's tied there" {
  var site = tied_corner([
    ("Lead vocals", "Portable"),
    ("Spare vocals", "Truck"),
    ("Cavaquinho", "Portable"),
    ("Subwoofer", "Truck"),
    ("Far speakers", "Truck"),
  ])
  site.units[truck].kind = :generator(500, 3)
  site.units[cavaquinho].kind = :equipment(1700, :backup_vocals)
  for unit in [subwoofer, far_speakers] { site.units[unit].kind = :equipment(500, :main_vocals) }
  expect find(site) == [
    "Over all phases, the equipment draws 37 A, and the generators may give 28 A.",
    "Cavaquinho (tied to Portable): no single-phase outlet may carry its 17 A.",
    "Subwoofer and Spare vocals are both tied to Truck, but the main and backup vocals need different generators.",
    "Over all phases, the equipment tied to Truck draws 14 A, and Truck may give 12 A.",
    "Lead vocals and Cavaquinho are both tied to Portable, but the main and backup vocals need different generators.",
    "Over all phases, the equipment tied to Portable draws 23 A, and Portable may give 16 A.",
  ]
}
