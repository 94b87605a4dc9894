import ./plan
import ./site { MeasuredWay, Position }
import ./samples {
  cavaquinho, corner, corner_box, corner_with, far_speakers, lead_vocals, portable, spare_vocals,
  subwoofer, truck,
}

// Plugs the units in, in this order.
fn placed(site: Site, units: List<Size>, is_stuck: Bool = false) -> Draft {
  var draft = Draft(site), placer = Placer { rng: random.new(1), is_stuck }
  placer.plug_all(site, edit draft, units.reversed())
  draft
}

test "a box is brought in when no live outlet will do" {
  site = corner()
  draft = placed(site, [spare_vocals, lead_vocals, cavaquinho, subwoofer, far_speakers])
  expect draft.source(spare_vocals) == portable and draft.source(corner_box) == truck
  expect plan.check(site, draft.runs(site)).runs.size == 6
}

test "equipment may join a box that's waiting for its cables" {
  draft = placed(corner(), [spare_vocals, lead_vocals, corner_box])
  expect draft.source(lead_vocals) == corner_box and draft.root(lead_vocals) == truck
}

test "a box that feeds nothing stays unplugged" {
  expect placed(corner(), [corner_box]) == Draft(corner())
}

test "a unit that can't get power holds no cable" {
  site = corner_with(`"amps": 32, "count": 2`, `"amps": 32, "count": 1`)
  alone = placed(site, [spare_vocals])
  expect placed(site, [spare_vocals, lead_vocals]) == alone
  expect placed(site, [spare_vocals, lead_vocals, corner_box]) == alone
}

test "the path through a box counts toward the limit" {
  site = corner_with(`"slack`, `"max_path_meters": 99, "slack`)
  draft = placed(site, [spare_vocals, far_speakers, subwoofer])
  expect draft.source(far_speakers) is none and draft.source(subwoofer) == corner_box
}

test "a measured short cut to a box counts toward the limit on the path" {
  // By the streets it's 85 m from the truck to the far speakers, and 75 m through the box.
  var site = corner_with(`"slack`, `"max_path_meters": 75, "slack`)
  site.units[corner_box].at = Position { x: 3000, y: 3000 }
  site.units[far_speakers].at = Position { x: 5500, y: 3000 }
  site.limits.slack = 0
  site.measured[(truck, corner_box)] = MeasuredWay { between: (truck, corner_box), length: 4500 }
  draft = placed(site, [spare_vocals, far_speakers], is_stuck: each(false, true))
  expect draft.path_length(far_speakers) == 7500
}
