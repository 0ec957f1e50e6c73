// The plan of a whole edition: the ads are piled first, and the stories take what's left. Ads
// only move again for a story that was promised its page. That draft is then mended, where it
// holds, cuts or jumps a story needlessly.
import ./advertising { AdPlan, UnplacedAd }
import ./audit
import ./clearing
import ./edition { Ad, Edition }
import ./flow { NewsPlan }
import ./pile { Pile }
import ./rect { Rect }
import ./replanning { Paper }
import ./rules
import ./run { Part, Run }

pub data Plan {
  piles: List<Pile>,  // There's one for each page.
  unplaced: List<UnplacedAd>,
  runs: List<Run>,         // There's one for each story.
  open: List<List<Rect>>,  // For each page, this is the space that nothing fills.
}

pub data StoryPart { run: read Run, part: Part }

// Lists the parts of stories on the page with this number, in reading order.
pub fn Plan.parts_on(self, number: Int) -> List<StoryPart> {
  claim every each in result {
    each.part.page == number and @runs.has(each.run) and each.run.parts.has(each.part)
  }

  claim every run in @runs {
    every part in run.parts {
      if part.page == number { result.has(StoryPart { run, part }) }
    }
  }

  var found = List<StoryPart>()
  for run in @runs {
    for part in run.parts {
      if part.page == number { found.push(StoryPart { run, part }) }
    }
  }

  found.sort_by(each => (each.part.block.rect.line, each.part.block.rect.column))
  found
}

pub fn lay_out(tonight: Edition) -> Plan {
  claim result == proposed(tonight)

  // No plan gets out unless it has passed the audit.
  claim audit.find_fault(tonight, result) is none

  plan = proposed(tonight)
  if audit.find_fault(tonight, plan) is some(fault) {
    panic("the plan is unsound: {fault.message}")
  }

  plan
}

// These claims are about the plan before its audit, so none of them rests on that.
fn proposed(tonight: Edition) -> Plan {
  claim every ad: Ad {
    rules.times_placed(result.piles, ad) + result.unplaced.count(each => each.ad == ad)
      == tonight.ads.count_of(ad)
  }

  claim rules.suit_pages(tonight, result.piles)
  claim every pile in result.piles { rules.keeps_rivals_apart(tonight, pile) }
  claim rules.keeps_every_ad(tonight, advertising.place_ads(tonight).piles, result.piles)
  claim rules.accounts_for_stories(tonight, result.runs)
  claim every run in result.runs { rules.has_no_scrap(run) }
  claim result.open.size == result.piles.size and every page, pile in result.piles {
    rules.is_covered_once(pile, result.runs, result.open[page], page)
  }

  (first_ads, draft) = place_all(tonight)
  saved = replanning.with_cut_stories_saved(tonight, Paper.of(tonight, first_ads, draft))
  Paper { ads, news, .. } = replanning.tidied(tonight, saved)
  Plan { piles: ads.piles, unplaced: ads.unplaced, runs: news.runs, open: news.open }
}

// If a promised story is short of room, ads move for it, and the stories are placed again.
fn place_all(tonight: Edition) -> (AdPlan, NewsPlan) {
  claim result.0.is_sound(tonight) and result.1.is_sound(tonight, result.0.piles)
  claim rules.keeps_every_ad(tonight, advertising.place_ads(tonight).piles, result.0.piles)

  ads = advertising.place_ads(tonight)
  news = flow.place_stories(tonight, ads.piles)
  moved = clearing.moved_for(tonight, ads, news.promises, news.at_risk) else return (ads, news)

  // Clearing judges each page by itself, so the whole paper has the last word.
  replanned = flow.place_stories(tonight, moved.piles)
  if broken_promises(replanned) > broken_promises(news) { return (ads, news) }
  (moved, replanned)
}

fn broken_promises(news: NewsPlan) -> Int {
  news.runs.count(run => run.is_held() and run.story.page is not none)
}
