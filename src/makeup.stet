// Makes up one page: cuts its news hole into blocks for the waiting stories, and open space.
//
// A quick pass fills slot after slot with the best bargain. The search improves on that a slot at a
// time, by finishing the page quickly after each promising move, and keeping the cheapest page.
part giving_way

import ./block { Block }
import ./demand { Cuts }
import ./fitting { Candidate, Fit, PageShape }
import ./hole { Hole, Slot }
import ./rect { Cell, Rect, times_covered }
import ./run { shortest_part }

const moves_tried = 40    // The search follows up this many moves for each slot.
const front_of_queue = 8  // This many stories are tried in each slot, and as many that fit whole.
const sliver_lines = 10
const recent = 8  // A block's neighbors are looked for among this many of the latest cuts.

// After weighing this many moves, the search settles for the best page so far.
const effort = 2_000_000

pub data Assignment { story: Int, block: Block }

pub data Makeup {
  blocks: List<Assignment>,
  open: List<Rect>,
  at_risk: List<Int> = [],  // These promised stories are held, or would be if none had given way.
}

pub fn Makeup.block_of(self, story: Candidate) -> Block? {
  @blocks.first_where(each => each.story == story.story)?.block
}

pub spec fn Makeup.times_on(self, cell: Cell) -> Int {
  @blocks.count(each => each.block.rect.has(cell)) + times_covered(@open, cell)
}

pub spec fn Makeup.suits(self, queue: [Candidate]) -> Bool {
  every each in @blocks {
    any story in queue { story.story == each.story and story.may_have(each.block) }
  }
}

fn Makeup.loss_of(self, story: Candidate) -> Int? { fitting.loss(story, try @block_of(story)) }

// Says whether the story has no scrap here, and gets all that it needs or is owed.
pub fn Makeup.satisfies(self, story: Candidate) -> Bool {
  block = @block_of(story) else return not story.must_stay
  block.room() >= story.least_room
    and (block.picture == story.picture or story.may_drop_picture)
    and not (story.is_owed and fitting.loss(story, block) > 0)
}

// `waiting` has the positions in the queue of the stories that aren't on the page.
type Draft { hole: Hole, waiting: List<Int>, makeup: Makeup, cost: Int }

type Action = place(Int, Block) | leave_open(Rect)
type Move { action: Action, cost: Int, rate: Int }  // `rate` is a guess at the cost for each area.

spec fn Draft.times_on(self, cell: Cell) -> Int { Int(@hole.has(cell)) + @makeup.times_on(cell) }

// Each block suits a story of the queue, and no story that has one is waiting for another.
spec fn Draft.is_from(self, queue: [Candidate]) -> Bool {
  @makeup.suits(queue) and every story: Int {
    @makeup.blocks.count(each => each.story == story)
        + @waiting.count(position => queue.get(position)?.story == story)
      <= queue.count(each => each.story == story)
  }
}

// This draft shares out just the space that the earlier one did.
spec fn Draft.follows(self, earlier: Draft, queue: [Candidate]) -> Bool {
  @is_from(queue) and every cell: Cell { @times_on(cell) == earlier.times_on(cell) }
}

spec fn Draft.allows(self, move: Move, queue: [Candidate]) -> Bool {
  match move.action {
    :place(position, block) => @hole.can_cut(block.rect)
      and @waiting.has(position)
      and queue.get(position) is some(story)
      and story.may_have(block)
    :leave_open(rect) => @hole.can_cut(rect)
  }
}

type Search {
  page: PageShape,
  queue: [Candidate],
  open_line_cost: Int,
  effort_left: Int,

  // Once stories are giving way, this has what each one lost on the cheapest page, if it was there.
  allowed_losses: List<Int?>? = none,
  first_lead: Int = 0,           // No story before this position may lead.
  would_be_blank: Bool = false,  // A first search put no story on the page.
}

// The queue has the most important story first. A story gets one block at most.
pub fn make_up(page: PageShape, hole: Hole, queue: [Candidate]) -> Makeup {
  // Blocks and open space cover the hole exactly once, and nothing else.
  claim every cell: Cell { result.times_on(cell) == Int(hole.has(cell)) }
  claim result.suits(queue)
  claim every story: Int {
    result.blocks.count(each => each.story == story) <= queue.count(each => each.story == story)
  }

  // If the page will be half empty anyway, it's no use asking writers to pad their stories.
  supply = queue.sum(story => story.area())
  open_line_cost = if 2 * supply < hole.area() { 2 } else { fitting.open_line_cost }
  var search = Search { page, queue, open_line_cost, effort_left: effort }

  blank = Draft {
    hole: copy hole,
    waiting: List.filled_by(queue.size, position => position),
    makeup: Makeup { blocks: [], open: [] },
    cost: 0,
  }

  var cheapest = search.improved(blank)
  if cheapest.makeup.blocks.is_empty() and queue.any(story => story.is_continuation) {
    search.would_be_blank = true
    cheapest = search.improved(blank)
  }

  at_risk = search.promises_waiting(cheapest).map(position => queue[position].story)
  favored = queue.filter(story => story.is_favored())
  if at_risk.is_empty() and favored.all(story => cheapest.makeup.satisfies(story)) {
    return cheapest.makeup
  }

  shared = search.giving_way(blank, cheapest).makeup

  // The other stories can lead the search astray, so the page is also tried without any of them.
  if favored.size < queue.size and search.shortfall(shared) != (Shortfall {}) {
    alone = make_up(page, hole, favored)
    if search.shortfall(alone) < search.shortfall(shared) { return Makeup { ..alone, at_risk } }
  }

  Makeup { ..shared, at_risk }
}

fn Search.improved(edit self, take blank: Draft) -> Draft {
  proved require blank.is_from(@queue)
  claim result.follows(old blank, @queue) and result.hole.is_full()

  var draft = blank
  var best = @finished(draft)
  while @effort_left > 0 and draft.hole.next_slot() is some(slot) {
    invariant draft.follows(old blank, @queue)

    var next: ((Shortfall, Int), Move)? = none
    is_crowded = @is_crowded(draft)
    moves = @moves(draft, slot).sorted_by(move => @preference(move, is_crowded))
    for move in moves.first_items(moves_tried) {
      if @effort_left <= 0 { break }
      trial = @finished(@after(draft, move))
      score = @score(trial)
      if not (next is some((least, _)) and least <= score) { next = (score, move) }
      if score < @score(best) { best = trial }
    }

    (_, chosen) = next else break
    draft = @after(draft, chosen)
  }

  best
}

fn Search.score(self, draft: Draft) -> (Shortfall, Int) { (@shortfall(draft.makeup), draft.cost) }

// This is the quick pass.
fn Search.finished(edit self, take start: Draft) -> Draft {
  proved require start.is_from(@queue)
  claim result.follows(old start, @queue) and result.hole.is_full()

  var draft = start
  while draft.hole.next_slot() is some(slot) {
    moves = @moves(draft, slot)
    is_crowded = @is_crowded(draft)
    move =
      moves.min_by(move => @preference(move, is_crowded)) else panic("a slot always has a move")
    draft = @after(draft, move)
  }

  draft
}

fn Search.after(self, take before: Draft, move: Move) -> Draft {
  proved require before.is_from(@queue) and before.allows(move, @queue)
  claim result.follows(old before, @queue)

  var draft = before
  draft.cost += move.cost
  match move.action {
    :place(position, block) => {
      draft.hole.cut(block.rect)
      draft.waiting.retain(other => other != position)
      draft.makeup.blocks.push(Assignment { story: @queue[position].story, block })
    }
    :leave_open(rect) => {
      draft.hole.cut(rect)
      draft.makeup.open.push(rect)
    }
  }

  draft
}

fn Search.moves(edit self, draft: Draft, slot: Slot) -> List<Move> {
  proved require draft.hole.has_room(slot, 1)
  claim every move in result { draft.allows(move, @queue) }

  var moves = if draft.makeup.blocks.is_empty() { @lead_moves(draft, slot) } else { List<Move>() }
  if moves.is_empty() { moves = @other_moves(draft, slot) }
  @effort_left -= moves.size + draft.waiting.size
  moves
}

// The page is led by the most important story that fits. A continuation only leads if it's due, or
// if the page would be blank and later pages can't take all of it. That's not worth it for a scrap.
fn Search.lead_moves(self, draft: Draft, slot: Slot) -> List<Move> {
  proved require draft.hole.has_room(slot, 1)
  claim every move in result { draft.allows(move, @queue) }

  var moves = List<Move>()
  if not @page.has_lead { return moves }
  for position in draft.waiting {
    invariant every move in moves { draft.allows(move, @queue) }

    story = @queue[position]
    is_early = story.is_continuation and not story.is_due
    if position < @first_lead { continue }
    if is_early and not (@would_be_blank and story.lines > story.later_room) { continue }
    fitting.each_fit(@page, draft.hole, slot, story, true, @followers(draft, position), fit => {
      if is_early and fit.block.room() <= shortest_part { return }
      moves.push(@placing(draft, position, fit, 0))
    })

    if not moves.is_empty() { break }
  }

  moves
}

fn Search.other_moves(self, draft: Draft, slot: Slot) -> List<Move> {
  proved require draft.hole.has_room(slot, 1)
  claim every move in result { draft.allows(move, @queue) }

  strip = draft.hole.strip(slot)
  cost = @open_line_cost * (strip.area() + 10)
  var moves: List<Move> = [
    Move { action: :leave_open(strip), cost, rate: rate(cost, strip.area()) },
  ]

  space = slot.columns * (draft.hole.floor(slot.column, slot.columns) - slot.line)
  var extras = 0
  for rank, position in draft.waiting {
    invariant every move in moves { draft.allows(move, @queue) }

    story = @queue[position]
    if rank >= front_of_queue and not story.is_continuation and not story.is_favored() {
      if extras == front_of_queue or story.area() > space { continue }
      extras += 1
    }

    queue_cost = @queue_jumping_cost(draft.waiting[..rank], story)
    fitting.each_fit(@page, draft.hole, slot, story, false, @followers(draft, position), fit => {
      moves.push(@placing(draft, position, fit, queue_cost))
    })
  }

  moves
}

// This keeps the more important stories earlier in the paper, and higher on the page.
fn Search.queue_jumping_cost(self, ahead: [Int], story: Candidate) -> Int {
  if story.is_continuation { return 0 }
  ahead.first_items(front_of_queue).sum(position => {
    other = @queue[position]
    if other.priority < story.priority and not other.is_continuation {
      12 * other.weight
    } else {
      0
    }
  })
}

fn Search.placing(self, draft: Draft, position: Int, fit: Fit, queue_cost: Int) -> Move {
  claim result.action == :place(position, fit.block)

  rect = fit.block.rect
  story = @queue[position]

  // A spare story is only a little better than open space.
  spare_cost = if story.is_spare { @open_line_cost * rect.area() / 2 } else { 0 }
  cost = fit.cost + queue_cost + spare_cost + neighbor_cost(draft.makeup, fit.block)
  saving = if story.is_spare { 0 } else { cost_of_leaving(story) }
  slivers = draft.hole.slivers_under(rect, sliver_lines)

  // The saving is spread over the story and not its block, or a cramped block would look the best.
  Move {
    action: :place(position, fit.block),
    cost: cost - saving,
    rate: rate(cost + @open_line_cost * slivers, rect.area()) - rate(saving, story.area()),
  }
}

// Two like headlines side by side read as one, and a story below open space looks stranded.
fn neighbor_cost(page: Makeup, block: Block) -> Int {
  rect = block.rect
  butts_heads = page.blocks.last_items(recent).any(other => {
    beside = other.block.rect
    beside.line == rect.line
      and other.block.headline_lines == block.headline_lines
      and (beside.right() == rect.column or rect.right() == beside.column)
  })

  is_stranded = page.open.last_items(recent).any(open => {
    open.bottom() == rect.line and open.column < rect.right() and rect.column < open.right()
  })

  (if butts_heads { 50 } else { 0 }) + (if is_stranded { 150 } else { 0 })
}

// A story that can wait costs nothing to leave, but a reader wants a continuation soon.
fn cost_of_leaving(story: Candidate) -> Int {
  loss = fitting.trim_cost(story, story.lines) + 100 * story.weight
  if story.is_due {
    return if story.must_run { 4 * loss } else { loss }
  }

  if story.is_continuation { 500 + 2 * story.lines } else { 0 }
}

fn rate(cost: Int, area: Int) -> Int { 1000 * cost / area }
