// The plan of a whole edition: the ads are piled first, and the stories take what's left.
import ./advertising { UnplacedAd }
import ./edition { Edition }
import ./flow
import ./pile { Pile }
import ./rect { Rect }
import ./run { Run }

pub data Plan {
  piles: List<Pile>,  // There's one for each page.
  unplaced: List<UnplacedAd>,
  runs: List<Run>,         // There's one for each story.
  open: List<List<Rect>>,  // For each page, this is the space that nothing fills.
}

pub fn lay_out(tonight: Edition) -> Plan {
  ads = advertising.place_ads(tonight)
  news = flow.place_stories(tonight, ads.piles)
  Plan { piles: ads.piles, unplaced: ads.unplaced, runs: news.runs, open: news.open }
}
