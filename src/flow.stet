// Takes the stories through the paper from front to back, making up one page at a time.
import ./demand { Demand }
import ./edition { Edition }
import ./fitting { PageShape }
import ./hole { Hole }
import ./makeup
import ./news_plan { NewsPlan, pour, use_leftovers }
import ./pile { Pile }
import ./promises { Promises }
import ./queueing { queue, weights_of }
import ./rect { Cell, Rect }
import ./rules { accounts_for_stories, is_covered_once, stories_on }
import ./run { Run }

// If the paper is being made up again, there's a demand for each story. On the pages whose
// numbers are in `short_start_pages`, a promised story may start in a block of any size.
pub fn place_stories(
  tonight: Edition,
  piles: [Pile],
  demands: [Demand] = [],
  short_start_pages: [Int] = [],
) -> NewsPlan {
  proved require piles.size == tonight.pages.size
  claim accounts_for_stories(tonight, result.runs)
  claim result.open.size == piles.size
    and every page, open in result.open { is_covered_once(piles[page], result.runs, open, page) }

  holes = piles.map(pile => Hole.above(pile))
  weights = weights_of(tonight.stories)
  var runs = tonight.stories.map(story => Run(story)), open = List<List<Rect>>()
  var at_risk = List<Int>(), promises = Promises { pages: [] }
  for page, hole in holes {
    invariant open.size == page
      and every done in 0..page { is_covered_once(piles[done], runs, open[done], done) }
    invariant every number: Int {
      every cell: Cell { number <= page or stories_on(runs, number, cell) == 0 }
    }

    allows_short_start = short_start_pages.has(page + 1)
    waiting = queue(tonight, holes, runs, weights, page, allows_short_start)
    pressing = waiting.map(story => demands.get(story.story)?.pressed(story, page + 1) else story)
    prove pressing.map(each => each.story) == waiting.map(each => each.story)
    prove every story: Int { pressing.count(each => each.story == story) <= 1 }
    var made = makeup.make_up(PageShape.of(tonight, page), hole, waiting)

    // Demands would disturb a page that meets them anyway.
    if not pressing.all(story => made.satisfies(story)) {
      made = makeup.make_up(PageShape.of(tonight, page), hole, pressing)
    }

    pour(tonight, edit runs, page, made)
    var left = made.open + piles[page].gaps
    if not made.at_risk.is_empty() {
      held = queue(tonight, holes, runs, weights, page, allows_short_start)
        .filter(story => story.is_promised)
      left = use_leftovers(tonight, edit runs, page, left, held)
    }

    open.push(left)
    at_risk.append(made.at_risk)
    promises.pages.push((PageShape.of(tonight, page), pressing.filter(story => story.is_favored())))
  }

  // A story may have waited for a later page, and not got it.
  for page in 0..piles.size {
    left_out = queue(tonight, holes, runs, weights, page).filter(story => not story.is_promised)
    open[page] = use_leftovers(tonight, edit runs, page, open[page], left_out)
  }

  NewsPlan { runs, open, at_risk, promises }
}
