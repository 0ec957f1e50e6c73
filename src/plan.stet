// The plan of a whole edition: the ads are piled first, and the stories take what's left. Ads
// only move again for a story that was promised its page. That draft is then mended, where it
// holds, cuts or jumps a story needlessly.
import ./advertising { AdPlan, UnplacedAd }
import ./audit
import ./clearing
import ./edition { Ad, Edition, Story }
import ./flow
import ./mending
import ./news_plan { NewsPlan }
import ./pile { Pile }
import ./rect { Rect }
import ./replanning { Paper }
import ./rules
import ./run { Part, Run }

pub data Plan {
  piles: List<Pile>,  // There's one for each page.
  unplaced: List<UnplacedAd>,
  runs: List<Run>,         // There's one for each story.
  open: List<List<Rect>>,  // For each page, this is the space that nothing fills.
}

pub data StoryPart { run: read Run, part: Part }

// Lists the parts of stories on the page with this number, in reading order.
pub fn Plan.parts_on(self, number: Int) -> List<StoryPart> {
  claim every each in result {
    each.part.page == number and @runs.has(each.run) and each.run.parts.has(each.part)
  }

  claim every run in @runs {
    every part in run.parts {
      if part.page == number { result.has(StoryPart { run, part }) }
    }
  }

  var found = List<StoryPart>()
  for run in @runs {
    for part in run.parts {
      if part.page == number { found.push(StoryPart { run, part }) }
    }
  }

  found.sort_by(each => (each.part.block.rect.line, each.part.block.rect.column))
  found
}

pub fn lay_out(tonight: Edition) -> Plan {
  claim result == proposed(tonight)

  // No plan gets out unless it has passed the audit.
  claim audit.find_fault(tonight, result) is none

  plan = proposed(tonight)
  if audit.find_fault(tonight, plan) is some(fault) {
    panic("the plan is unsound: {fault.message}")
  }

  plan
}

// These claims are about the plan before its audit, so none of them rests on that.
fn proposed(tonight: Edition) -> Plan {
  claim every ad: Ad {
    rules.times_placed(result.piles, ad) + result.unplaced.count(each => each.ad == ad)
      == tonight.ads.count_of(ad)
  }

  claim rules.suit_pages(tonight, result.piles)
  claim every pile in result.piles { rules.keeps_rivals_apart(tonight, pile) }
  claim rules.keeps_every_ad(tonight, advertising.place_ads(tonight).piles, result.piles)
  claim rules.accounts_for_stories(tonight, result.runs)
  claim every run in result.runs { rules.has_no_scrap(run) }
  claim result.open.size == result.piles.size and every page, pile in result.piles {
    rules.is_covered_once(pile, result.runs, result.open[page], page)
  }

  Paper { ads, news, .. } = made_up(tonight)
  Plan { piles: ads.piles, unplaced: ads.unplaced, runs: news.runs, open: news.open }
}

fn made_up(tonight: Edition) -> Paper {
  claim result.is_sound(tonight)
  claim rules.keeps_every_ad(tonight, advertising.place_ads(tonight).piles, result.ads.piles)

  (ads, draft) = place_all(tonight, advertising.place_ads(tonight))
  with_held_stories_saved(tonight, improved(tonight, Paper.of(tonight, ads, draft)))
}

// A story that expects to jump only starts where it has 15 lines before the jump. If the searches
// have left a promised one held, its page is tried again without that rule.
fn with_held_stories_saved(tonight: Edition, first: Paper) -> Paper {
  proved require first.is_sound(tonight)
  claim result.follows(tonight, first)

  paper = finished(tonight, first)
  tight = held_promises(first.news)
    .filter_map(story => story.page.map(number => Int(number)))
    .filter(number => number < tonight.pages.size)
  if tight.is_empty() { return paper }

  (moved, squeezed) = place_all(tonight, first.ads, tight)
  second = Paper.of(tonight, moved, squeezed)
  if holding_cost(second) >= holding_cost(first) { return paper }
  trial = finished(tonight, improved(tonight, second))
  if holding_cost(trial) <= holding_cost(paper) { trial } else { paper }
}

fn improved(tonight: Edition, paper: Paper) -> Paper {
  proved require paper.is_sound(tonight)
  claim result.follows(tonight, paper)

  replanning.tidied(tonight, replanning.with_cut_stories_saved(tonight, paper))
}

fn finished(tonight: Edition, paper: Paper) -> Paper {
  proved require paper.is_sound(tonight)
  claim result.is_sound(tonight) and result.ads == paper.ads

  Paper { ..paper, news: mending.with_missed_room_used(tonight, paper.ads.piles, paper.news) }
}

// If a promised story is short of room, ads move for it, and the stories are placed again. If some
// pages are `tight`, ads only move for those.
fn place_all(tonight: Edition, ads: AdPlan, tight: [Int] = []) -> (AdPlan, NewsPlan) {
  proved require ads.is_sound(tonight)
  claim result.0.is_sound(tonight) and result.1.is_sound(tonight, result.0.piles)
  claim rules.keeps_every_ad(tonight, ads.piles, result.0.piles)

  news = flow.place_stories(tonight, ads.piles, tight: tight)
  is_second_try = not tight.is_empty()
  wanted = news.at_risk.filter(index => {
    not is_second_try or tight.any(number => tonight.stories[index].page == number)
  })

  moved = clearing.moved_for(
    tonight,
    ads,
    news.promises,
    wanted,
    if is_second_try { :brief } else { :full },
  ) else return (ads, news)

  // Clearing judges each page by itself, so the whole paper has the last word.
  replanned = flow.place_stories(tonight, moved.piles, tight: tight)
  if held_promises(replanned).size > held_promises(news).size { return (ads, news) }
  (moved, replanned)
}

fn held_promises(news: NewsPlan) -> List<Story> {
  news.runs.filter(run => run.is_held() and run.story.page is not none).map(run => run.story)
}

// It's better to hold fewer promised stories, or else less important ones.
fn holding_cost(paper: Paper) -> (Int, List<Int>) {
  held = held_promises(paper.news)
  (held.size, held.map(story => -story.priority).sorted().reversed())
}
