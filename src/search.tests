import ./plan
import ./samples { corner }

test "the example needs every cable, and gets its best plan" {
  site = corner()
  draft = best_draft(site)
  expect plan.check(site, draft.runs(site)).runs.size == 6
  expect draft.score(site).cost == 22_000
}

test "the same site gets the same plan" { expect best_draft(corner()) == best_draft(corner()) }

test "a site with no cables leaves everything out" {
  var site = corner()
  site.stock.clear()
  expect best_draft(site).unpowered(site).size == 5
}
