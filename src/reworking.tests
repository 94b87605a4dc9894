import ./samples { cavaquinho, corner, corner_box, lead_vocals }
import ./search { best_draft }

test "the nearest units come first, and no more than were asked for" {
  site = corner()
  draft = best_draft(site)
  count = each(0..=3)
  expect nearest_plugged(site, draft, lead_vocals, count)
    == [lead_vocals, corner_box, cavaquinho].first_items(count)
}
