// Tries one kind of ending at one error, from the stuck token and after dropping tokens before it.

import ../meter { Obstacle }
import ../sites { Draft, Site, Workspace }
import ./drops { Drops }
import ./endings { Endings }
import ./splices { Splicer }
import ./stops { Stops }

// Dropping tokens is for where nothing works from the stuck one. Finding that out can take the
// whole stack or the rest of the input, so a drop is also taken if it saves more than this many
// usual costs.
const head_start = 100

type Dropping =
  // A fix from the stuck token could still be so cheap that no drop would be taken.
  | not_begun
  | begun(Splicer)
  // It isn't allowed, or a fix from the stuck token has been found.
  | ruled_out

pub type Runner { here: Splicer, dropping: Dropping }

pub fn Runner.new(site: Site, may_drop: Bool, edit endings: Endings, edit work: Workspace) -> Runner
    fails Obstacle {
  here = Splicer(Stops(Drops.at_error(site)), site, edit endings, edit work)
  Runner { here, dropping: if may_drop { :not_begun } else { :ruled_out } }
}

// No fix that it has yet to find costs less than this. It's none if there's no more to try.
pub fn Runner.bound(self) -> Int? {
  here = @here.next_cost()
  match @dropping {
    :not_begun => 0
    :begun(splicer) if splicer.next_cost() is some(cost) => min(cost, here else cost)
    :begun(_) | :ruled_out => here
  }
}

// Takes the next turn, and returns the fix if that finds one.
pub fn Runner.try_next(edit self, site: Site, edit endings: Endings, edit work: Workspace) -> Draft?
    fails Obstacle {
  // It's a drop's turn if it costs less than this.
  limit = (@here.next_cost() else Int.max_value()) - head_start * site.prices.usual
  if @dropping is :not_begun and limit > 0 {
    drops = Drops.before_error(site, edit work)
    @dropping = :begun(Splicer(Stops(drops), site, edit endings, edit work))
    return none
  }

  if edit @dropping is :begun(splicer) and splicer.next_cost() is some(cost) and cost < limit {
    return splicer.try_next(site, edit endings, edit work)
  }

  draft = try @here.try_next(site, edit endings, edit work)
  @dropping = :ruled_out
  draft
}

// Whether a runner that found nothing from the stuck token got as far as `max_edits` there.
pub fn Runner.is_out_of_edits(self, site: Site) -> Bool { @here.is_out_of_edits(site) }
