// Makes a plan for a site, or tells the crew what's in the way.
import ./obstacles
import ./plan { Plan }
import ./safety
import ./search { Effort }
import ./shortcomings
import ./site { Site }
import ./wiring { Run }

// The search doesn't try every wiring, so only `impossible` means that there's none.
pub type NoPlan = impossible(reasons: List<Text>) | not_found(reasons: List<Text>)

pub fn make_plan(site: Site, effort: Effort = 1) -> Plan {
  claim if succeeds {
    identical(result.site, site) and safety.is_safe(site, result.runs)
  }

  claim if fails NoPlan.impossible(_) {
    every runs: List<Run> { not safety.is_safe(site, runs) }
  }

  // The crew isn't told to search longer if one of these is in the way.
  claim if not obstacles.has_no_obstacle(site) { fails NoPlan.impossible(_) }

  certain = obstacles.find(site)
  if not certain.is_empty() { fail NoPlan.impossible(certain) }

  draft = search.best_draft(site, effort)
  reasons = shortcomings.find(site, draft)
  if not reasons.is_empty() { fail NoPlan.not_found(reasons) }

  plan.check(site, draft.runs(site)) catch broken { panic("the search broke a rule: {broken}") }
}
