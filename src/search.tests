import ./plan
import ./samples { corner, corner_at, with_max_drop }
import ./site_file

test "the example needs every cable, and gets its best plan" {
  site = corner()
  draft = best_draft(site)
  expect plan.check(site, draft.runs(site)).runs.size == 6
  expect draft.score(site).cost == 22_000
}

test "of the example's equally good plans, it gets the one that the README begins" {
  site = corner()
  expect best_draft(site).runs(site) == samples.corner_runs()
}

test "the same site gets the same plan" { expect best_draft(corner()) == best_draft(corner()) }

test "a site with no cables leaves everything out" {
  var site = corner()
  site.stock.clear()
  expect best_draft(site).unpowered(site).size == 5
}

test "a limit on the drop that's kept anyway changes nothing" {
  site = site_file.read(with_max_drop(corner_at("127"), "7.72"))
  expect best_draft(site).runs(site) == best_draft(corner()).runs(corner())
}
