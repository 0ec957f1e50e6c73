// The plan of a whole edition, and how a first one is made. `first_paper` has the steps in order.
// A revision of a kept plan is made in revision.stet.
import ./advertising { AdPlan, UnplacedAd }
import ./audit
import ./clearing { Effort }
import ./edition { Ad, Edition, Story }
import ./flow
import ./mending
import ./news_plan { NewsPlan }
import ./pile { Pile }
import ./rect { Rect }
import ./replanning { Paper }
import ./rules
import ./run { Part, Run }

pub data Plan {
  piles: List<Pile>,  // There's one for each page.
  unplaced: List<UnplacedAd>,
  runs: List<Run>,         // There's one for each story.
  open: List<List<Rect>>,  // For each page, this is the space that nothing fills.
}

pub data StoryPart { run: read Run, part: Part }

// Lists the parts of stories on the page with this number, in reading order.
pub fn Plan.parts_on(self, number: Int) -> List<StoryPart> {
  claim every each in result {
    each.part.page == number and @runs.has(each.run) and each.run.parts.has(each.part)
  }

  claim every run in @runs {
    every part in run.parts {
      if part.page == number { result.has(StoryPart { run, part }) }
    }
  }

  var found = List<StoryPart>()
  for run in @runs {
    for part in run.parts {
      if part.page == number { found.push(StoryPart { run, part }) }
    }
  }

  found.sort_by(each => (each.part.block.rect.line, each.part.block.rect.column))
  found
}

pub fn lay_out(tonight: Edition) -> Plan {
  claim result == proposed(tonight)

  // No plan gets out unless it has passed the audit.
  claim audit.find_fault(tonight, result) is none

  plan = proposed(tonight)
  if audit.find_fault(tonight, plan) is some(fault) {
    panic("the plan is unsound: {fault.message}")
  }

  plan
}

// These claims are about the plan before its audit, so none of them rests on that.
fn proposed(tonight: Edition) -> Plan {
  claim every ad: Ad {
    rules.times_placed(result.piles, ad) + result.unplaced.count(each => each.ad == ad)
      == tonight.ads.count_of(ad)
  }

  claim rules.suit_pages(tonight, result.piles)
  claim every pile in result.piles { rules.keeps_rivals_apart(tonight, pile) }
  claim rules.keeps_every_ad(tonight, advertising.place_ads(tonight).piles, result.piles)
  claim rules.accounts_for_stories(tonight, result.runs)
  claim every run in result.runs { rules.has_no_scrap(run) }
  claim result.open.size == result.piles.size and every page, pile in result.piles {
    rules.is_covered_once(pile, result.runs, result.open[page], page)
  }

  Paper { ads, news, .. } = first_paper(tonight)
  Plan { piles: ads.piles, unplaced: ads.unplaced, runs: news.runs, open: news.open }
}

// After the draft, each step leaves the paper as it is unless it finds the fault that it's for.
fn first_paper(tonight: Edition) -> Paper {
  claim result.is_sound(tonight)
  claim rules.keeps_every_ad(tonight, advertising.place_ads(tonight).piles, result.ads.piles)

  // 1. The ads are piled up from the bottom corners.
  piled = advertising.place_ads(tonight)

  // 2. The stories take what's left, from front to back, and ads move for promised ones.
  (ads, draft) = drafted(tonight, piled, Round.first(tonight))

  // 3. Scraps are taken back, and held stories get open space or lesser stories' blocks.
  mended = Paper.mended(tonight, ads, draft)

  // 4. The paper is made up again for the promised stories that lose over half.
  saved = replanning.with_cut_stories_saved(tonight, mended)

  // 5. If mending took a block away, the paper is made up again to use that room.
  tidy = replanning.tidied(tonight, saved)

  // 6. A promised story that still loses over half, or is held, tries every clear rectangle.
  first = with_missed_room_used(tonight, tidy)

  // 7. If step 5 left a promised story held, steps 2 to 6 are taken again with short starts.
  second = with_short_starts(tonight, tidy) else return first
  if holding_cost(second) <= holding_cost(first) { second } else { first }
}

// Returns none unless a second draft, once it's mended, holds less than the `earlier` paper.
fn with_short_starts(tonight: Edition, earlier: Paper) -> Paper? {
  proved require earlier.is_sound(tonight)
  claim if result is some(paper) { paper.follows(tonight, earlier) }

  (ads, draft) = drafted(tonight, earlier.ads, try Round.second(tonight, earlier.news))
  mended = Paper.mended(tonight, ads, draft)
  if holding_cost(mended) >= holding_cost(earlier) { return none }
  saved = replanning.with_cut_stories_saved(tonight, mended)
  with_missed_room_used(tonight, replanning.tidied(tonight, saved))
}

// What one draft may do for the promised stories. Pages are given by their numbers.
type Round {
  pages_to_clear: List<Int>,  // Ads may move off these.
  ad_effort: Effort,

  // A story that expects to jump only starts where it has 15 lines before the jump. One that was
  // promised any of these pages may make a short start instead, in a block of any size.
  short_start_pages: List<Int>,
}

fn Round.first(tonight: Edition) -> Round {
  numbers = tonight.page_indexes().map(page => page + 1)
  Round { pages_to_clear: numbers, ad_effort: :full, short_start_pages: [] }
}

// This is for the pages whose promised stories are held. No story on the last page expects to jump,
// so those have been offered blocks of any size already.
fn Round.second(tonight: Edition, news: NewsPlan) -> Round? {
  numbers = held_promises(news)
    .filter_map(story => story.page.map(number => Int(number)))
    .filter(number => number < tonight.pages.size)
  if numbers.is_empty() { return none }
  Round { pages_to_clear: numbers, ad_effort: :brief, short_start_pages: numbers }
}

// Places the stories. If a promised one is short of room, ads move for it, and all are placed
// again.
fn drafted(tonight: Edition, ads: AdPlan, round: Round) -> (AdPlan, NewsPlan) {
  proved require ads.is_sound(tonight)
  claim result.0.is_sound(tonight) and result.1.is_sound(tonight, result.0.piles)
  claim rules.keeps_every_ad(tonight, ads.piles, result.0.piles)

  news = flow.place_stories(tonight, ads.piles, short_start_pages: round.short_start_pages)
  wanted = news.at_risk.filter(index => {
    round.pages_to_clear.any(number => tonight.stories[index].page == number)
  })

  moved =
    clearing.moved_for(tonight, ads, news.promises, wanted, round.ad_effort) else return (ads, news)

  // Clearing judges each page by itself, so the whole paper has the last word.
  replanned = flow.place_stories(tonight, moved.piles, short_start_pages: round.short_start_pages)
  if held_promises(replanned).size > held_promises(news).size { return (ads, news) }
  (moved, replanned)
}

fn with_missed_room_used(tonight: Edition, paper: Paper) -> Paper {
  proved require paper.is_sound(tonight)
  claim result.is_sound(tonight) and result.ads == paper.ads

  Paper { ..paper, news: mending.with_missed_room_used(tonight, paper.ads.piles, paper.news) }
}

fn held_promises(news: NewsPlan) -> List<Story> {
  news.runs.filter(run => run.is_held() and run.story.page is not none).map(run => run.story)
}

// It's better to hold fewer promised stories, or else less important ones.
fn holding_cost(paper: Paper) -> (Int, List<Int>) {
  held = held_promises(paper.news)
  (held.size, held.map(story => -story.priority).sorted().reversed())
}
