// The plan of a whole edition: the ads are piled first, and the stories take what's left.
import ./advertising { UnplacedAd }
import ./audit
import ./edition { Edition }
import ./flow
import ./pile { Pile }
import ./rect { Rect }
import ./run { Part, Run }

pub data Plan {
  piles: List<Pile>,  // There's one for each page.
  unplaced: List<UnplacedAd>,
  runs: List<Run>,         // There's one for each story.
  open: List<List<Rect>>,  // For each page, this is the space that nothing fills.
}

pub data StoryPart { run: read Run, part: Part }

// Lists the parts of stories on the page with this number, in reading order.
pub fn Plan.parts_on(self, number: Int) -> List<StoryPart> {
  var found = List<StoryPart>()
  for run in @runs {
    for part in run.parts {
      if part.page == number { found.push(StoryPart { run, part }) }
    }
  }

  found.sort_by(each => (each.part.block.rect.line, each.part.block.rect.column))
  found
}

pub fn lay_out(tonight: Edition) -> Plan {
  // No plan gets out unless it has passed the audit.
  claim audit.find_fault(tonight, result) is none

  ads = advertising.place_ads(tonight)
  news = flow.place_stories(tonight, ads.piles)
  plan = Plan { piles: ads.piles, unplaced: ads.unplaced, runs: news.runs, open: news.open }
  if audit.find_fault(tonight, plan) is some(fault) {
    panic("the plan is unsound: {fault.message}")
  }

  plan
}
