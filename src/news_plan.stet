// Where a first plan has put the stories, and how more are poured into it.
import ./edition { Edition, Picture }
import ./fitting { Candidate, PageShape }
import ./leftovers
import ./makeup { Assignment, Makeup }
import ./pile { Pile }
import ./promises { Promises }
import ./rect { Cell, Rect, times_covered }
import ./rules { accounts_for_stories, has_no_scrap, is_covered_once, may_run_on, stories_on }
import ./run { Run, holds_text, jump_lines }

pub data NewsPlan {
  runs: List<Run>,         // There's one for each story, in the edition's order.
  open: List<List<Rect>>,  // For each page, this is the space that no story fills.
  at_risk: List<Int>,      // These promised stories are held, or would be if none had given way.
  promises: Promises,
}

// Every story is accounted for, and every page is covered once.
pub spec fn NewsPlan.is_sound(self, tonight: Edition, piles: [Pile]) -> Bool {
  accounts_for_stories(tonight, @runs)
    and @open.size == piles.size == tonight.pages.size
    and every page, open in @open { is_covered_once(piles[page], @runs, open, page) }
}

// Offers the page's open space to these stories, and returns what's left of it.
pub fn use_leftovers(
  tonight: Edition,
  edit runs: [Run],
  page: Size,
  open: [Rect],
  waiting: [Candidate],
  may_be_cut: Bool = false,
) -> List<Rect> {
  proved require accounts_for_stories(tonight, runs)
  proved require every cell: Cell { times_covered(open, cell) <= 1 }
  proved require every story: Int { waiting.count(each => each.story == story) <= 1 }
  proved require every each in waiting { may_place(tonight, runs, each.story, page, each.picture) }
  claim accounts_for_stories(tonight, runs)
  claim if every each in waiting { makes_no_scrap(old runs, each.story, each.least_room) } {
    has_no_new_scrap(old runs, runs)
  }

  claim every number: Int {
    every cell: Cell {
      stories_on(runs, number, cell) - stories_on(old runs, number, cell)
        == if number == page + 1 {
          times_covered(open, cell) - times_covered(result, cell)
        } else {
          0
        }
    }
  }

  made = leftovers.fill(PageShape.of(tonight, page), open, waiting, may_be_cut)
  pour(tonight, edit runs, page, made)
  made.open
}

// The story at `index` has lines to place, and may place them on this page with this picture.
pub spec fn may_place(
  tonight: Edition,
  runs: [Run],
  index: Int,
  page: Int,
  picture: Picture?,
) -> Bool {
  run = runs.get(index) else return false
  run.can_go_on(page + 1)
    and may_run_on(tonight, run.story, page, run.parts.size == 0)
    and (picture is none or (run.parts.size == 0 and picture == run.story.picture))
}

// With one more block of this much room, the story at `index` would have no new scrap.
pub spec fn makes_no_scrap(runs: [Run], index: Int, room: Int) -> Bool {
  run = runs.get(index) else return false
  last = run.parts.last() else return true
  room >= 15 and run.trimmed >= 15 and (run.parts.size == 1 or last.lines - jump_lines >= 15)
}

pub spec fn has_no_new_scrap(before: [Run], after: [Run]) -> Bool {
  before.size == after.size and every index, run in after {
    if has_no_scrap(before[index]) { has_no_scrap(run) }
  }
}

// The stories cover what they did before, and these blocks on the page with this number.
spec fn has_gained(before: [Run], after: [Run], page_number: Int, blocks: [Assignment]) -> Bool {
  every number: Int {
    every cell: Cell {
      stories_on(after, number, cell) - stories_on(before, number, cell)
        == if number == page_number { blocks.count(each => each.block.rect.has(cell)) } else { 0 }
    }
  }
}

// Pours each story into its block on the page.
pub fn pour(tonight: Edition, edit runs: [Run], page: Size, made: Makeup) {
  proved require accounts_for_stories(tonight, runs)
  proved require every story: Int { made.blocks.count(each => each.story == story) <= 1 }
  proved require every each in made.blocks {
    may_place(tonight, runs, each.story, page, each.block.picture) and holds_text(each.block)
  }

  claim accounts_for_stories(tonight, runs)
  claim has_gained(old runs, runs, page + 1, made.blocks)
  claim if every each in made.blocks { makes_no_scrap(old runs, each.story, each.block.room()) } {
    has_no_new_scrap(old runs, runs)
  }

  for at, each in made.blocks {
    invariant if every other in made.blocks {
      makes_no_scrap(old runs, other.story, other.block.room())
    } {
      has_no_new_scrap(old runs, runs)
    }

    invariant has_gained(old runs, runs, page + 1, made.blocks[..at])
    invariant accounts_for_stories(tonight, runs)
    invariant every index, run in runs {
      run == (old runs)[index] or made.blocks[..at].count(other => other.story == index) > 0
    }

    runs[each.story].extend(page + 1, each.block)
  }
}
