// Gets a held story of priority 1 into the paper, in the place of lesser ones.
part of mending

// A place for the story, and what it would cost. An earlier field matters more, and less is better.
type Opening {
  trimmed: Int,
  has_no_picture: Bool,
  ranks: List<Int>,  // These are the negated priorities of those that give way, the greatest first.
  page: Size,
  ousted: List<Int>,  // These stories give way.
}

Opening is Ordered

// Returns false if no lesser story is on a page where this one may start, or none would do.
fn Mending.make_way(self, edit news: NewsPlan, index: Int) -> Bool {
  proved require news.is_sound(@tonight, @piles)
  claim @keeps_rules(old news, news)

  lesser = blocks_by_page(news, other => not other.is_essential())
  pages = @tonight.page_indexes().filter(page => @tonight.may_start(@tonight.stories[index], page))
  if pages.all(page => lesser[page].is_empty()) { return false }
  var openings = List<Opening>()
  for page in pages {
    invariant every each in openings { each.page < @piles.size }

    openings.append(@openings(news, index, page, lesser[page]))
  }

  opening = openings.min() else return false

  before = copy news.runs
  for other in opening.ousted {
    while news.runs[other].parts.any(part => part.page > opening.page) {
      @withdraw(edit news, other)
    }
  }

  for terms in Terms.all {
    @offer(edit news, opening.page, terms, other => other == index)
  }

  @resume_changed(edit news, before)
  true
}

// For each page, lists the blocks of the stories that may give way, with the least important first.
fn blocks_by_page(news: NewsPlan, gives_way: fn(Story) -> Bool) -> List<List<Assignment>> {
  var blocks = List.filled(news.open.size, List<Assignment>())
  for story, run in news.runs {
    if not gives_way(run.story) { continue }
    for part in run.parts {
      blocks[part.page - 1].push(Assignment { story, block: part.block })
    }
  }

  blocks.map(page => page.sorted_by(each => -news.runs[each.story].story.priority))
}

// Tries the page's open space, and adds the lesser stories' blocks to it one at a time.
fn Mending.openings(
  self,
  news: NewsPlan,
  index: Int,
  page: Size,
  lesser: [Assignment],
) -> List<Opening> {
  claim every each in result { each.page == page }

  run = news.runs[index]
  var found = List<Opening>()
  for count in 0..=lesser.size {
    space = news.open[page] + lesser[..count].map(each => each.block.rect)
    block = @block_in(space, page, index, run) else continue
    ousted = lesser[..count]
      .filter(each => overlap(each.block.rect, block.rect) is not none)
      .map(each => each.story)
    found.push(Opening {
      trimmed: max(run.story.lines - block.room(), 0),
      has_no_picture: block.picture is none,
      ranks: ousted.reversed().map(other => -@tonight.stories[other].priority),
      page,
      ousted,
    })
  }

  found
}

fn Mending.block_in(self, open: [Rect], page: Size, index: Int, run: Run) -> Block? {
  spaces = leftovers.largest_spaces(open)
  for terms in Terms.all {
    story = @candidate(index, run, terms)
    block = leftovers.best_block(PageShape.of(@tonight, page), spaces, story, terms.may_be_cut)
    if block is not none { return block }
  }

  none
}
