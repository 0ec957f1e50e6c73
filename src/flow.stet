// Takes the stories through the paper from front to back, making up one page at a time.
part mending, promised_stories, top_stories

import ./block { Block }
import ./demand { Demand }
import ./edition { Edition, Picture, Story }
import ./fitting { Candidate, PageShape }
import ./hole { Hole }
import ./leftovers
import ./makeup { Assignment, Makeup }
import ./pile { Pile }
import ./promises { Promises }
import ./queueing { queue, weights_of }
import ./rect { Cell, Rect, is_within, overlap, times_covered, without }
import ./rules { accounts_for_stories, has_no_scrap, is_covered_once, may_run_on, stories_on }
import ./run { Run, holds_text, jump_lines, shortest_part }

pub data NewsPlan {
  runs: List<Run>,         // There's one for each story, in the edition's order.
  open: List<List<Rect>>,  // For each page, this is the space that no story fills.
  at_risk: List<Int>,      // These promised stories are held, or would be if none had given way.
  promises: Promises,
}

// Every story is accounted for, and every page is covered once.
pub spec fn NewsPlan.is_sound(self, tonight: Edition, piles: [Pile]) -> Bool {
  accounts_for_stories(tonight, @runs)
    and @open.size == piles.size == tonight.pages.size
    and every page, open in @open { is_covered_once(piles[page], @runs, open, page) }
}

// If the paper is being made up again, there's a demand for each story. On the pages whose
// numbers are `tight`, promised stories don't count on a later page, so any block will do.
pub fn place_stories(
  tonight: Edition,
  piles: [Pile],
  demands: [Demand] = [],
  tight: [Int] = [],
) -> NewsPlan {
  proved require piles.size == tonight.pages.size
  claim accounts_for_stories(tonight, result.runs)
  claim result.open.size == piles.size
    and every page, open in result.open { is_covered_once(piles[page], result.runs, open, page) }

  holes = piles.map(pile => Hole.above(pile))
  weights = weights_of(tonight.stories)
  var runs = tonight.stories.map(story => Run(story)), open = List<List<Rect>>()
  var at_risk = List<Int>(), promises = Promises { pages: [] }
  for page, hole in holes {
    invariant open.size == page
      and every done in 0..page { is_covered_once(piles[done], runs, open[done], done) }
    invariant every number: Int {
      every cell: Cell { number <= page or stories_on(runs, number, cell) == 0 }
    }

    is_tight = tight.has(page + 1)
    waiting = queue(tonight, holes, runs, weights, page, is_tight)
    pressing = waiting.map(story => demands.get(story.story)?.pressed(story, page + 1) else story)
    var made = makeup.make_up(PageShape.of(tonight, page), hole, waiting)

    // Demands would disturb a page that meets them anyway.
    if not pressing.all(story => made.satisfies(story)) {
      made = makeup.make_up(PageShape.of(tonight, page), hole, pressing)
    }

    pour(tonight, edit runs, page, made)
    var left = made.open + piles[page].gaps
    if not made.at_risk.is_empty() {
      held = queue(tonight, holes, runs, weights, page, is_tight).filter(story => story.is_promised)
      left = use_leftovers(tonight, edit runs, page, left, held)
    }

    open.push(left)
    at_risk.append(made.at_risk)
    promises.pages.push((PageShape.of(tonight, page), pressing.filter(story => story.is_favored())))
  }

  // A story may have waited for a later page, and not got it.
  for page in 0..piles.size {
    left_out = queue(tonight, holes, runs, weights, page).filter(story => not story.is_promised)
    open[page] = use_leftovers(tonight, edit runs, page, open[page], left_out)
  }

  NewsPlan { runs, open, at_risk, promises }
}

// Offers the page's open space to these stories, and returns what's left of it.
fn use_leftovers(
  tonight: Edition,
  edit runs: [Run],
  page: Size,
  open: [Rect],
  waiting: [Candidate],
  may_be_cut: Bool = false,
) -> List<Rect> {
  proved require accounts_for_stories(tonight, runs)
  proved require every cell: Cell { times_covered(open, cell) <= 1 }
  proved require every story: Int { waiting.count(each => each.story == story) <= 1 }
  proved require every each in waiting { may_place(tonight, runs, each.story, page, each.picture) }
  claim accounts_for_stories(tonight, runs)
  claim if every each in waiting { makes_no_scrap(old runs, each.story, each.least_room) } {
    has_no_new_scrap(old runs, runs)
  }

  claim every number: Int {
    every cell: Cell {
      stories_on(runs, number, cell) - stories_on(old runs, number, cell)
        == if number == page + 1 {
          times_covered(open, cell) - times_covered(result, cell)
        } else {
          0
        }
    }
  }

  made = leftovers.fill(PageShape.of(tonight, page), open, waiting, may_be_cut)
  pour(tonight, edit runs, page, made)
  made.open
}

// The story at `index` has lines to place, and may place them on this page with this picture.
pub spec fn may_place(
  tonight: Edition,
  runs: [Run],
  index: Int,
  page: Int,
  picture: Picture?,
) -> Bool {
  run = runs.get(index) else return false
  run.can_go_on(page + 1)
    and may_run_on(tonight, run.story, page, run.parts.size == 0)
    and (picture is none or (run.parts.size == 0 and picture == run.story.picture))
}

// With one more block of this much room, the story at `index` would have no new scrap.
spec fn makes_no_scrap(runs: [Run], index: Int, room: Int) -> Bool {
  run = runs.get(index) else return false
  last = run.parts.last() else return true
  room >= 15 and run.trimmed >= 15 and (run.parts.size == 1 or last.lines - jump_lines >= 15)
}

spec fn has_no_new_scrap(before: [Run], after: [Run]) -> Bool {
  before.size == after.size and every index, run in after {
    if has_no_scrap(before[index]) { has_no_scrap(run) }
  }
}

// The stories cover what they did before, and these blocks on the page with this number.
spec fn has_gained(before: [Run], after: [Run], page_number: Int, blocks: [Assignment]) -> Bool {
  every number: Int {
    every cell: Cell {
      stories_on(after, number, cell) - stories_on(before, number, cell)
        == if number == page_number { blocks.count(each => each.block.rect.has(cell)) } else { 0 }
    }
  }
}

// Pours each story into its block on the page.
fn pour(tonight: Edition, edit runs: [Run], page: Size, made: Makeup) {
  proved require accounts_for_stories(tonight, runs)
  proved require every story: Int { made.blocks.count(each => each.story == story) <= 1 }
  proved require every each in made.blocks {
    may_place(tonight, runs, each.story, page, each.block.picture) and holds_text(each.block)
  }

  claim accounts_for_stories(tonight, runs)
  claim has_gained(old runs, runs, page + 1, made.blocks)
  claim if every each in made.blocks { makes_no_scrap(old runs, each.story, each.block.room()) } {
    has_no_new_scrap(old runs, runs)
  }

  for at, each in made.blocks {
    invariant if every other in made.blocks {
      makes_no_scrap(old runs, other.story, other.block.room())
    } {
      has_no_new_scrap(old runs, runs)
    }

    invariant has_gained(old runs, runs, page + 1, made.blocks[..at])
    invariant accounts_for_stories(tonight, runs)
    invariant every index, run in runs {
      run == (old runs)[index] or made.blocks[..at].count(other => other.story == index) > 0
    }

    runs[each.story].extend(page + 1, each.block)
  }
}
