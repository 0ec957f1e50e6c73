// Gets a held story of priority 1 into the paper, in the place of lesser ones.
part of mending

// What an opening would cost. An earlier field matters more, and less is better.
type Cost {
  trimmed: Int,
  has_no_picture: Bool,
  ranks: List<Int>,  // These are the negated priorities of those that give way, the greatest first.
  page: Size,
  ousted: List<Int>,  // These indexes only settle ties.
}

Cost is Ordered

// Returns false if no lesser story is on a page where this one may start, or none would do.
fn Mending.oust_for_top_story(self, edit news: NewsPlan, index: Int) -> Bool {
  proved require news.is_sound(@tonight, @piles)
  claim @keeps_rules(old news, news)

  opening = @cheapest_opening(news, index) else return false
  before = copy news.runs
  for other in opening.ousted {
    while news.runs[other.story].parts.any(part => part.page > opening.page) {
      @withdraw(edit news, other.story)
    }
  }

  for terms in Terms.all {
    @offer(edit news, opening.page, terms, other => other == index)
  }

  @resume_changed(edit news, before)
  true
}

// Only lesser stories give way, even if this one was promised its page.
fn Mending.cheapest_opening(self, news: NewsPlan, index: Int) -> Opening? {
  claim if result is some(opening) { opening.page < @tonight.pages.size }

  run = news.runs[index]
  lesser = occupants_by_page(@tonight, news.runs, run.story, :lesser)
  if lesser.all(on_page => on_page.is_empty()) { return none }
  var found = List<Opening>()
  for page in 0..@tonight.pages.size {
    invariant every each in found { each.page < @tonight.pages.size }

    if not @tonight.may_start(run.story, page) { continue }
    found.append(freeing_in_turn(@tonight, page, news.open[page], lesser[page], spaces => {
      @block_on_best_terms(spaces, page, index, run)
    }))
  }

  found.min_by(opening => Cost {
    trimmed: max(run.story.lines - opening.block.room(), 0),
    has_no_picture: opening.block.picture is none,
    ranks: opening.ousted.reversed().map(each => -@tonight.stories[each.story].priority),
    page: opening.page,
    ousted: opening.ousted.map(each => Int(each.story)),
  })
}

fn Mending.block_on_best_terms(self, spaces: [Rect], page: Size, index: Int, run: Run) -> Block? {
  for terms in Terms.all {
    story = @candidate(index, run, terms)
    block = leftovers.best_block(PageShape.of(@tonight, page), spaces, story, terms.may_be_cut)
    if block is not none { return block }
  }

  none
}
