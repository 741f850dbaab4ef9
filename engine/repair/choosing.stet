// Chooses the fix for one error. Every error comes through here.
//
// It takes the best of what each search found, and of what the fallback gives where a search was
// cut short and found nothing. None of those depends on the others, so having more of them can't
// make the fix worse.

import ./exhaustive { Effort, Finding, run_searches }
import ./fallback { Fallback }
import ./meter { Obstacle }
import ./prices { Prices }
import ./sites { Draft, Edit, Finder, Fix, Site, Workspace }

// The site has the caller's prices. `equal_prices` is none if those are equal already.
pub fn choose_fix(
  site: Site,
  equal_prices: Prices?,
  exhaustive_steps: Size,
  edit fallback: Fallback,
  edit work: Workspace,
) -> List<Edit> fails Obstacle {
  first = run_searches(site, Effort(exhaustive_steps, work.meter), edit work)
  (obstacle, is_cut_short) = (first.obstacle, first.is_cut_short)
  var findings: List<Finding> = [first]

  // A search that isn't cut short finds the best fix. One that is may have spent its steps on cheap
  // edits that lead nowhere, so then the error is also fixed as it would be at equal prices.
  if is_cut_short and equal_prices is some(prices) {
    effort = Effort(exhaustive_steps, work.meter)
    findings.push(run_searches(Site { ..site, prices }, effort, edit work)) catch :out_of_steps {}
  }

  best_edits(site, findings, edit fallback, edit work)
    else fail (obstacle else fallback.obstacle(site))
}

// Returns none if neither the searches nor the fallback found a fix.
fn best_edits(
  site: Site,
  findings: [Finding],
  edit fallback: Fallback,
  edit work: Workspace,
) -> List<Edit>? fails Obstacle {
  var ranking = Ranking {}
  for finding in findings { ranking.add_finding(site, finding) }

  // Running out of steps is only a failure if there's no fix yet.
  ranking.add_fallback(site, findings, edit fallback, edit work) catch obstacle {
    if ranking.is_empty() { fail obstacle }
  }

  ranking.winner()
}

// A fix that's ranked at the caller's prices, whichever it was found at.
data Candidate { fix: Fix, finder: Finder }

fn Candidate.beats(self, rival: Candidate) -> Bool {
  (@fix.standing(), @finder.tie_order()) < (rival.fix.standing(), rival.finder.tie_order())
}

// The best fix so far. Ranking one of the fallback's costs steps, so its latest is kept in
// `unranked`, and wins if no fix was ranked.
data Ranking { best: Candidate? = none, unranked: Draft? = none }

fn Ranking.is_empty(self) -> Bool { @best is none and @unranked is none }

fn Ranking.winner(take self) -> List<Edit>? { @best?.fix.edits else @unranked?.edits }

fn Ranking.add(edit self, take candidate: Candidate) {
  if @best is some(best) and not candidate.beats(best) { return }
  @best = candidate
}

fn Ranking.add_finding(edit self, site: Site, finding: Finding) {
  finder = Finder { pricing: finding.pricing, method: :search }
  for found in [finding.here, finding.earlier] {
    fix = found else continue
    @add(Candidate { fix: site.rank(fix.edits, fix.shortfall), finder })
  }
}

fn Ranking.add_fallback(
  edit self,
  site: Site,
  findings: [Finding],
  edit fallback: Fallback,
  edit work: Workspace,
) fails Obstacle {
  fallback.start(site, findings, edit work)
  while fallback.next_fix(site, @best?.fix.rank, edit work) is some((draft, finder)) {
    @unranked = draft
    has_rivals = @best is not none or not fallback.is_finished()
    if has_rivals {
      @add(Candidate { fix: site.judge(draft, edit work), finder })
    }
  }
}
