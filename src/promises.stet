// Judges a page's ads by what they do to the stories that were promised it.
import ./demand { Cuts, Demand }
import ./fitting { Candidate, PageShape }
import ./hole { Hole }
import ./makeup
import ./pile { Pile }
import ./run { jump_lines, shortest_part }

// Each page, with the stories that were promised it or need room on it. Other stories give way to
// those, so a page can be tried with other ads without making up the whole paper.
pub data Promises { pages: List<(PageShape, List<Candidate>)> }

// What a page's ads do to those stories. An earlier field matters more.
pub data Harm {
  held: Int = 0,
  cramped: Int = 0,  // This many are cut too short to carry a jump, and so might yet be held.
  cuts: Cuts = Cuts {},
  loss: Int = 0,
}

pub Harm is Ordered

pub fn Promises.count_on(self, page: Size) -> Int { @pages[page].1.size }

// Has the same stories make these demands, of which there's one for each story in the edition.
pub fn Promises.pressing(self, demands: [Demand]) -> Promises {
  var pages = copy @pages
  for page, edit on_page in pages {
    for edit story in on_page.1 { story = demands[story.story].pressed(story, page + 1) }
  }

  Promises { pages }
}

// Any story counts if it's held. Lesser harm counts only for those that `is_watched` picks.
pub fn Promises.harm(self, page: Size, pile: Pile, is_watched: fn(Int) -> Bool) -> Harm {
  (page_shape, stories) = @pages[page]
  made = makeup.make_up(page_shape, Hole.above(pile), stories)
  var harm = Harm { held: stories.size - made.blocks.size }
  for story in stories.filter(each => is_watched(each.story)) {
    block = made.block_of(story) else continue
    is_short = block.room() < min(story.lines, shortest_part + jump_lines)
    if is_short and not story.must_stay { harm.cramped += 1 }
    if story.is_owed {
      harm.cuts.add(story.lines, block.room(), block.picture != story.picture)
    }

    harm.loss += fitting.loss(story, block)
  }

  harm
}
