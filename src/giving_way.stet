// Makes a page up again when the cheapest one leaves out a story that was promised it, or gives one
// less than it needs or is owed.
//
// No cost is high enough to keep a promise, since other stories' costs have no bound. So here pages
// are judged first by what the promised stories lose, and only then by their cost.
part of makeup

// What a draft does to the favored stories. An earlier field matters more, and less is better.
type Shortfall {
  ousted: Int = 0,       // This many are missing that had to stay on the page.
  newly_held: Int = 0,   // This many promised ones are held that the cheapest page ran.
  held: List<Int> = [],  // These are the negated priorities of all that are held, in queue order.
  cuts: Cuts = Cuts {},
  loss: Int = 0,  // The others lose this much more than they did on the cheapest page.
}

Shortfall is Ordered

// Returns `cheapest` itself unless a story can be got onto the page, or get room that it asks for.
fn Search.giving_way(edit self, blank: Draft, cheapest: Draft) -> Draft {
  proved require blank.is_from(@queue)
  proved require cheapest.follows(blank, @queue) and cheapest.hole.is_full()
  claim result.follows(blank, @queue) and result.hole.is_full()

  @allowed_losses = @queue.map(story => cheapest.makeup.loss_of(story))
  @effort_left = effort

  // A story only loses the lead if that does the favored ones some good.
  first_favored = @queue.find_where(story => story.is_favored()) else panic("one wants room")
  var best = cheapest
  for lead in 0..=first_favored {
    invariant best.follows(blank, @queue) and best.hole.is_full()

    if front_of_queue <= lead < first_favored { continue }
    @first_lead = lead
    trial = @improved(blank)
    if @shortfall(trial.makeup) < @shortfall(best.makeup) { best = trial }
    if @shortfall(best.makeup) == Shortfall {} { break }
  }

  before = @shortfall(cheapest.makeup)
  if (Shortfall { ..@shortfall(best.makeup), loss: before.loss }) == before { best = cheapest }

  // The search is a heuristic, so it's this that makes sure that no promise is crowded out.
  for position in @promises_waiting(best) { @take_over(edit best, position) }

  best
}

fn Search.promises_waiting(self, draft: Draft) -> List<Int> {
  draft.waiting.filter(position => @queue[position].is_promised)
}

// The search for the cheapest page sees no shortfall in any draft.
fn Search.shortfall(self, page: Makeup) -> Shortfall {
  var shortfall = Shortfall {}
  allowed = @allowed_losses else return shortfall
  for position, story in @queue {
    if not story.is_favored() { continue }
    block = page.block_of(story)
    if story.must_stay and block is none { shortfall.ousted += 1 }
    if story.is_owed {
      shortfall.cuts.add(story.lines, block?.room() else 0, block?.picture != story.picture)
    }

    if not story.is_promised { continue }
    if block is some(placed) {
      shortfall.loss += excess(fitting.loss(story, placed), allowed[position])
    } else {
      shortfall.held.push(-story.priority)
      if allowed[position] is not none { shortfall.newly_held += 1 }
    }
  }

  shortfall
}

// A story that was held is owed a block that takes all of it.
fn excess(loss: Int, allowed: Int?) -> Int { max(loss - (allowed else 0), 0) }

// Lower is better. When others are giving way, a favored story's moves come first, by their loss.
fn Search.preference(self, move: Move, is_crowded: Bool = false) -> (Bool, Int, Int) {
  if @allowed_losses is some(allowed)
      and move.action is :place(position, block)
      and @queue[position].is_favored() {
    story = @queue[position]

    // The quick pass squeezes these in first. The search gives back what the owed ones can spare.
    if is_crowded and story.must_stay and not story.is_owed {
      return (false, block.rect.area() - @page.columns * @page.lines, move.rate)
    }

    // Of those that lose nothing, one that's owed room goes first.
    loss = fitting.loss(story, block)
    return (
      false,
      if story.is_owed { loss - 1 } else { excess(loss, allowed[position]) },
      move.rate,
    )
  }

  (true, 0, move.rate)
}

// Says whether room is being made for a story, and what's left won't take the favored ones whole.
fn Search.is_crowded(self, draft: Draft) -> Bool {
  if @allowed_losses is none or not @queue.any(story => story.is_owed) { return false }
  draft.hole.area() < draft.waiting.sum(position => {
    if @queue[position].is_favored() { @queue[position].area() * 11 / 10 + 4 } else { 0 }
  })
}

// Lists the favored stories that the story at `position` should try to leave room for.
fn Search.followers(self, draft: Draft, position: Int) -> List<Candidate> {
  var found = List<Candidate>()
  if @allowed_losses is none { return found }
  for other in draft.waiting {
    if found.size == front_of_queue { break }
    if other != position and @queue[other].is_favored() { found.push(@queue[other]) }
  }

  found
}

// The move places the story at `position` within the block at `index`.
spec fn Draft.allows_instead_of(
  self,
  index: Int,
  move: Move,
  position: Int,
  queue: [Candidate],
) -> Bool {
  0 <= index < @makeup.blocks.size
    and move.action is :place(placed, block)
    and placed == position
    and queue.get(position) is some(story)
    and story.may_have(block)
    and @makeup.blocks[index].block.rect.has_at_top(block.rect)
}

// Gives the story the block of one that wasn't promised the page, and fills what's left of that
// block. Does nothing if it fits in no such block, or has got onto the page since it was listed.
fn Search.take_over(edit self, edit page: Draft, position: Int) {
  proved require page.is_from(@queue) and page.hole.is_full()
  claim page.follows(old page, @queue) and page.hole.is_full()

  if not page.waiting.has(position) { return }
  var offers = List<(Int, Move)>()
  for index, taken in page.makeup.blocks {
    invariant every offer in offers { page.allows_instead_of(offer.0, offer.1, position, @queue) }

    if @queue[@position_of(taken)].is_promised { continue }
    vacated = Draft { ..page, hole: Hole.within(taken.block.rect), waiting: [position] }
    slot = vacated.hole.next_slot() else panic("a block isn't empty")
    leading = if index == 0 { @lead_moves(vacated, slot) } else { List<Move>() }
    for move in if leading.is_empty() { @other_moves(vacated, slot) } else { leading } {
      invariant every offer in offers { page.allows_instead_of(offer.0, offer.1, position, @queue) }

      if move.action is :place(_, _) { offers.push((index, move)) }
    }
  }

  (index, move) = offers.min_by(offer => @preference(offer.1)) else return
  taken = page.makeup.blocks[index]
  page.hole = Hole.within(taken.block.rect)
  prove every cell: Cell {
    page.times_on(cell) == (old page).times_on(cell) + Int(taken.block.rect.has(cell))
  }

  page = @after(page, move)
  prove page.makeup.blocks.get(index) == taken
  prove every cell: Cell {
    page.times_on(cell) == (old page).times_on(cell) + Int(taken.block.rect.has(cell))
  }

  _ = page.makeup.blocks.swap_remove(index)
  prove every cell: Cell { page.times_on(cell) == (old page).times_on(cell) }
  page.waiting.push(@position_of(taken))
  page.waiting.sort()
  page = @finished(page)
}

fn Search.position_of(self, placed: Assignment) -> Int {
  @queue.find_where(story => story.story == placed.story) else panic("it came from the queue")
}
