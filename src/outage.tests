import ./samples {
  cavaquinho, corner, corner_runs, corner_with, far_speakers, lead_vocals, portable, spare_vocals,
  subwoofer, truck,
}

test "each generator takes its own equipment with it, and leaves a vocal system" {
  checked = plan.check(corner(), corner_runs())
  expect of(checked, truck) == Outage {
    silent: [lead_vocals, cavaquinho, subwoofer, far_speakers],
    has_main_vocals: false,
    has_backup_vocals: true,
  }

  expect of(checked, portable)
    == Outage { silent: [spare_vocals], has_main_vocals: true, has_backup_vocals: false }
}

test "a system that's spread over two generators needs both" {
  checked = plan.check(corner_with("backup_vocals", "main_vocals"), corner_runs())
  for stopped in [truck, portable] {
    expect not of(checked, stopped).has_main_vocals and not of(checked, stopped).has_backup_vocals
  }
}
