import ./samples { corner, corner_at, corner_runs, far_speakers, lead_vocals, subwoofer }
import ./site { Unit }
import ./site_file

fn corner_127() -> Site { site_file.read(corner_at("127")) }

test "each cable's resistance is rounded up before they're added" {
  expect resistance(corner_127(), corner_runs()[0]) == 94 + 94
}

test "the neutral counts for a line that's above the mean of the other two" {
  var site = corner_127()
  site.units[lead_vocals].kind = :equipment(1550, :main_vocals)
  site.units[subwoofer].kind = :equipment(1150, :other)
  site.units[far_speakers].kind = :equipment(500, :other)
  expect [0, 1, 2].map(on => current(site, corner_runs(), 0, on)) == [29_750, 11_500, 5000]
  expect current(site, corner_runs(), 3, 1) == 23_000
}

test "a unit loses the sum of its runs, on its own line or else on the worst" {
  expect losses(corner_127(), corner_runs()) == [
    188 * 10_750,
    188 * 9500 + 150 * 12_000,
    188 * 9500 + 150 * 7000,
    188 * 10_750 + 225 * 20_000,
    188 * 9000 + 450 * 18_000,
    150 * 8000,
  ]
}

test "only equipment has a reading, and only with a voltage" {
  found = readings(corner_127(), corner_runs())
  expect found.map(reading => reading.unit) == [3, 5, 6, 7, 4]
  expect found[0] == Reading { unit: lead_vocals, volts: 12_341, drop: 283, limit: none }
  expect readings(corner(), corner_runs()).is_empty()
}

test "the volts stop at 0, and the drop doesn't" {
  expect readings(site_file.read(corner_at("5")), corner_runs())[3]
    == Reading { unit: far_speakers, volts: 0, drop: 19_584, limit: none }
}

test "a loss that's too large for an Int is still exact" {
  var site = corner_127(), runs = corner_runs()[5..].map(run => run)
  site.volts = 1
  site.units[runs[0].target] = Unit {
    ..site.units[lead_vocals],
    kind: :equipment(10_000_000, :other),
  }

  site.stock[samples.short].length = 10_000_000
  site.stock[samples.short].section = 1
  runs[0].cables = List.filled_by(500, number => Cable { stock: samples.short, number })
  expect readings(site, runs)[0].drop == i128(500 * 225_000_000) * 200_000_000
}
