// Gives promised stories any room that a first plan's other searches have missed. It takes one
// story at a time, so a crowded page doesn't stop a story from being saved on another.
part of mending

// Returns the plan as it is, unless a promised story gains by it.
pub fn with_missed_room_used(tonight: Edition, piles: [Pile], plan: NewsPlan) -> NewsPlan {
  proved require plan.is_sound(tonight, piles) and every run in plan.runs { has_no_scrap(run) }
  claim result.is_sound(tonight, piles)
  claim every run in result.runs { has_no_scrap(run) }

  mending = Mending.of(tonight, piles)
  var news = plan
  for index in by_priority(tonight, index => tonight.stories[index].page is not none) {
    if news.runs[index].loses_over_half() { mending.start_in_clear_room(edit news, index) }
  }

  if news.runs == plan.runs { plan } else { mended(tonight, piles, news) }
}

// Starts the story again in the best rectangle that other stories could leave it, if it places
// more that way. One that's held always does.
fn Mending.start_in_clear_room(self, edit news: NewsPlan, index: Int) {
  proved require news.is_sound(@tonight, @piles)
  claim @keeps_rules(old news, news)

  number = @tonight.stories[index].page else return
  if number > @piles.size { return }
  page = number - 1
  (block, ousted) = @clear_room(news, index, page) else return
  if news.runs[index].parts.first() is some(start) and block.room() <= start.block.room() { return }

  var trial = news
  for story in [index] + ousted {
    while trial.runs[story].parts.any(part => part.page > page) { _ = @free(edit trial, story) }
  }

  @start(edit trial, index, page, block)
  for later in page..@piles.size { @offer_to_promised(edit trial, later) }
  @resume_changed(edit trial, news.runs)
  if trial.runs[index].trimmed < news.runs[index].trimmed { news = trial }
}

// Returns the story's best block, and the stories in its way, which are as unimportant as they can
// be. If it has started, it keeps the picture that it has, and only lesser stories give way.
fn Mending.clear_room(self, news: NewsPlan, index: Int, page: Size) -> (Block, List<Int>)? {
  run = news.runs[index]
  var story = @candidate(index, Run(run.story), :whole), open = copy news.open[page]
  story.may_drop_picture = run.is_held()
  if run.parts.first() is some(start) {
    story.picture = start.block.picture
    open.push(start.block.rect)
  }

  shape = PageShape.of(@tonight, page)
  yielders = if run.is_held() { Yielders.to(run.story) } else { :lesser }
  occupants = occupants_by_page(@tonight, news.runs, run.story, yielders)[page]
  found = freeing_in_turn(@tonight, page, open, occupants, spaces => {
    leftovers.best_block(shape, spaces, story, true)
  })

  best = try found.min_by(opening => fitting.loss(story, opening.block))
  ousted = best.ousted.map(each => Int(each.story))

  // At the top of a page that has no other lead, it gets a lead's headline if that fits.
  flag = @piles[page].flag
  if best.block.rect.line > flag or has_lead(news, page, [index] + ousted) {
    return (best.block, ousted)
  }

  tops = spaces_with(open, best.ousted).filter(space => space.line == flag)
  (leftovers.best_block(shape, tops, story, true, is_lead: true) else best.block, ousted)
}

fn has_lead(news: NewsPlan, page: Size, leaving: [Int]) -> Bool {
  for index, run in news.runs {
    start = run.parts.first() else continue
    is_lead = start.page == page + 1 and start.block.headline_lines == fitting.lead_headline_lines
    if is_lead and not leaving.has(index) { return true }
  }

  false
}

// Pours a held story into a block of open space, on the page that it was promised.
fn Mending.start(self, edit news: NewsPlan, index: Int, page: Size, block: Block) {
  require news.runs[index].is_held() and news.runs[index].story.page == page + 1
  require block.picture is none or block.picture == news.runs[index].story.picture
  require fitting.is_headline_depth(block.headline_lines) and fitting.is_well_formed(block)
  proved require news.is_sound(@tonight, @piles) and page < @piles.size
  claim @keeps_rules(old news, news)

  if not is_within(block.rect, news.open[page]) { panic("the room was cleared for it") }
  news.runs[index].extend(page + 1, block)
  news.open[page] = without(news.open[page], block.rect)
}
