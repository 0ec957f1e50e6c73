// Makes the paper up again, to get more room for the promised stories that lose over half.
import ./advertising { AdPlan }
import ./demand { Cuts, Demand }
import ./edition { Edition }
import ./flow { NewsPlan }
import ./pile { Pile }
import ./report
import ./rules
import ./run { Run }

pub data Paper { ads: AdPlan, news: NewsPlan }

pub spec fn Paper.is_sound(self, tonight: Edition) -> Bool {
  @ads.is_sound(tonight)
    and @news.is_sound(tonight, @ads.piles)
    and every run in @news.runs { rules.has_no_scrap(run) }
}

// It's sound, and no ad has lost its place or gone to the front.
pub spec fn Paper.follows(self, tonight: Edition, earlier: Paper) -> Bool {
  @is_sound(tonight) and rules.keeps_every_ad(tonight, earlier.ads.piles, @ads.piles)
}

// Returns `first` itself unless a promised story that it cuts by over half can do better.
pub fn with_cut_stories_saved(tonight: Edition, first: Paper) -> Paper {
  proved require first.is_sound(tonight)
  claim result.follows(tonight, first)

  owed = List.filled_by(tonight.stories.size, index => index).filter(index => {
    run = first.news.runs[index]
    run.story.page is not none and not run.is_held() and run.loses_over_half()
  })

  var best = first

  // A priority 1 story may do as well on another page, so it's only tied to its own if that fails.
  for ties_top_stories in [false, true] {
    invariant best.follows(tonight, first)

    if cuts(best, owed) == (Cuts {}) { break }
    demands = demands_for(best.news.runs, owed, ties_top_stories)
    trial = Paper { ads: best.ads, news: replanned(tonight, best.ads.piles, demands) }
    if is_better(trial, best, owed) { best = trial }
  }

  best
}

fn replanned(tonight: Edition, piles: [Pile], demands: [Demand]) -> NewsPlan {
  proved require piles.size == tonight.pages.size
  claim result.is_sound(tonight, piles) and every run in result.runs { rules.has_no_scrap(run) }

  flow.mended(tonight, piles, flow.place_stories(tonight, piles, demands))
}

fn demands_for(runs: [Run], owed: [Int], ties_top_stories: Bool) -> List<Demand> {
  List.filled_by(runs.size, index => {
    earlier = runs[index]
    is_tied = ties_top_stories or earlier.story.page is not none
    least_lines = if is_tied { lines_to_keep(earlier) } else { 0 }
    Demand { earlier, least_lines, is_owed: owed.has(index) }
  })
}

// No promised or priority 1 story is newly held for another's sake, or newly cut by over half.
fn lines_to_keep(run: Run) -> Int {
  if run.is_held() or not run.story.is_essential() { return 0 }
  if run.loses_over_half() { 1 } else { Int(run.story.lines).ceil_div(2) }
}

fn is_better(trial: Paper, best: Paper, owed: [Int]) -> Bool {
  for index, run in best.news.runs {
    if trial.news.runs[index].placed() < lines_to_keep(run) { return false }
  }

  cuts(trial, owed) < cuts(best, owed)
}

fn cuts(paper: Paper, owed: [Int]) -> Cuts {
  var total = Cuts {}
  for index in owed {
    run = paper.news.runs[index]
    total.add(run.story.lines, run.placed(), report.has_lost_picture(run))
  }

  total
}
