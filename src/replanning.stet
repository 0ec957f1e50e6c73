// Makes the paper up again, to get more room for the promised stories that lose over half.
import ./advertising { AdPlan }
import ./clearing
import ./demand { Cuts, Demand }
import ./edition { Edition }
import ./flow { NewsPlan, Promises }
import ./pile { Pile }
import ./report
import ./rules
import ./run { Run }

pub data Paper { ads: AdPlan, news: NewsPlan }

pub spec fn Paper.is_sound(self, tonight: Edition) -> Bool {
  @ads.is_sound(tonight)
    and @news.is_sound(tonight, @ads.piles)
    and every run in @news.runs { rules.has_no_scrap(run) }
}

// It's sound, and no ad has lost its place or gone to the front.
pub spec fn Paper.follows(self, tonight: Edition, earlier: Paper) -> Bool {
  @is_sound(tonight) and rules.keeps_every_ad(tonight, earlier.ads.piles, @ads.piles)
}

// Returns `first` itself unless a promised story that it cuts by over half can do better.
pub fn with_cut_stories_saved(tonight: Edition, first: Paper) -> Paper {
  proved require first.is_sound(tonight)
  claim result.follows(tonight, first)

  owed = List.filled_by(tonight.stories.size, index => index).filter(index => {
    run = first.news.runs[index]
    run.story.page is not none and not run.is_held() and run.loses_over_half()
  })

  var best = first, attempts = List<(List<Demand>, Promises)>()

  for is_cautious in [false, true] {
    invariant best.follows(tonight, first)

    if still_cut(best, owed).is_empty() { break }
    demands = demands_for(first.news.runs, owed, is_cautious)
    if attempts.any(attempt => attempt.0 == demands) { break }
    trial = Paper { ads: first.ads, news: replanned(tonight, first.ads.piles, demands) }
    attempts.push((demands, trial.news.promises))
    if is_fair(trial, first) and cuts(trial, owed) < cuts(best, owed) { best = trial }
  }

  for (demands, promises) in attempts {
    invariant best.follows(tonight, first)

    ads = clearing.moved_for(tonight, best.ads, promises, still_cut(best, owed)) else continue
    trial = Paper { ads, news: replanned(tonight, ads.piles, demands) }
    if is_fair(trial, first) and cuts(trial, owed) < cuts(best, owed) { best = trial }
  }

  best
}

fn replanned(tonight: Edition, piles: [Pile], demands: [Demand]) -> NewsPlan {
  proved require piles.size == tonight.pages.size
  claim result.is_sound(tonight, piles) and every run in result.runs { rules.has_no_scrap(run) }

  flow.mended(tonight, piles, flow.place_stories(tonight, piles, demands))
}

// A priority 1 story, or an owed story's continuation, may do as well on another page. So only a
// cautious attempt ties those to the pages that they had.
fn demands_for(runs: [Run], owed: [Int], is_cautious: Bool) -> List<Demand> {
  List.filled_by(runs.size, index => {
    (earlier, is_owed) = (runs[index], owed.has(index))
    least_lines = if is_cautious and is_owed and earlier.parts.size > 1 {
      Int(earlier.story.lines)
    } else if is_cautious or earlier.story.page is not none {
      lines_to_keep(earlier)
    } else {
      0
    }

    Demand { earlier, least_lines, is_owed }
  })
}

// No promised or priority 1 story is newly held for another's sake, or newly cut by over half.
fn lines_to_keep(run: Run) -> Int {
  if run.is_held() or not run.story.is_essential() { return 0 }
  if run.loses_over_half() { 1 } else { Int(run.story.lines).ceil_div(2) }
}

fn is_fair(trial: Paper, first: Paper) -> Bool {
  for index, run in first.news.runs {
    if trial.news.runs[index].placed() < lines_to_keep(run) { return false }
  }

  true
}

fn still_cut(paper: Paper, owed: [Int]) -> List<Int> {
  owed.filter(index => cuts(paper, [index]) != (Cuts {}))
}

fn cuts(paper: Paper, owed: [Int]) -> Cuts {
  var total = Cuts {}
  for index in owed {
    run = paper.news.runs[index]
    total.add(run.story.lines, run.placed(), report.has_lost_picture(run))
  }

  total
}
