// Finds blocks for stories in the space that's still open once a page has been made up.
import ./block { Block }
import ./fitting { Candidate, Fit, PageShape }
import ./hole { Hole }
import ./makeup { Assignment, Makeup }
import ./rect { Cell, Rect, is_within, lies_in, overlap, times_covered, without }

// A story only gets a block that takes all of it, unless it was promised the page or `may_be_cut`.
pub fn fill(page: PageShape, open: [Rect], queue: [Candidate], may_be_cut: Bool = false) -> Makeup {
  proved require every cell: Cell { times_covered(open, cell) <= 1 }
  claim every cell: Cell { result.times_on(cell) == times_covered(open, cell) }
  claim result.suits(queue)
  claim every story: Int {
    result.blocks.count(each => each.story == story) <= queue.count(each => each.story == story)
  }

  var made = Makeup { blocks: [], open: copy open }
  if queue.is_empty() { return made }
  var spaces = largest_spaces(open)
  for at, story in queue {
    invariant every cell: Cell { made.times_on(cell) == times_covered(open, cell) }
    invariant made.suits(queue) and all_lie_in(spaces, made.open)
    invariant every index: Int {
      made.blocks.count(each => each.story == index)
        <= queue[..at].count(each => each.story == index)
    }

    block = best_block(page, spaces, story, may_be_cut or story.is_promised) else continue
    made.blocks.push(Assignment { story: story.story, block })
    made.open = without(made.open, block.rect)
    spaces = largest_spaces(made.open)
  }

  made
}

spec fn all_lie_in(rects: [Rect], open: [Rect]) -> Bool {
  every rect in rects { lies_in(rect, open) }
}

pub fn best_block(
  page: PageShape,
  spaces: [Rect],
  story: Candidate,
  may_be_cut: Bool,
  is_lead: Bool = false,
) -> Block? {
  claim if result is some(block) { story.may_have(block) and lies_in(block.rect, spaces) }

  var fits = List<Fit>()
  for space in spaces {
    invariant every fit in fits {
      story.may_have(fit.block) and lies_in(fit.block.rect, spaces)
    }

    if space.area() < story.lines and not may_be_cut { continue }
    hole = Hole.within(space)
    slot = hole.next_slot() else panic("a space isn't empty")
    fitting.each_fit(page, hole, slot, story, is_lead, [], fit => {
      if may_be_cut or fit.block.room() >= story.lines { fits.push(fit) }
    })
  }

  fits.min_by(fit => (fitting.loss(story, fit.block), fit.cost))?.block
}

// Lists the open rectangles that aren't inside a larger one. They may overlap.
pub fn largest_spaces(open: [Rect]) -> List<Rect> {
  claim all_lie_in(result, open)

  var spaces = List<Rect>()
  for strip in strips(open) {
    for space in spaces.filter_map(left => widened(left, strip)) + [strip] {
      if spaces.any(other => overlap(other, space) == space) { continue }
      spaces.retain(other => overlap(other, space) != other)
      spaces.push(space)
    }
  }

  spaces
}

// Divides the same space anew, into any of the `preferred` rectangles, and then the largest first.
pub fn redrawn(open: [Rect], preferred: [Rect]) -> List<Rect> {
  proved require every cell: Cell { times_covered(open, cell) <= 1 }
  claim every cell: Cell { times_covered(result, cell) == times_covered(open, cell) }

  var drawn = List<Rect>(), rest = copy open
  for rect in preferred {
    if not is_within(rect, rest) { continue }
    drawn.push(rect)
    rest = without(rest, rect)
  }

  while not rest.is_empty() {
    invariant every cell: Cell {
      times_covered(drawn, cell) + times_covered(rest, cell) == times_covered(open, cell)
    }

    rect = largest_spaces(rest).max_by(space => space.area()) else panic("some space is left")
    drawn.push(rect)
    rest = without(rest, rect)
  }

  drawn
}

// Lists each column's unbroken runs of open lines, from left to right.
fn strips(open: [Rect]) -> List<Rect> {
  claim all_lie_in(result, open)

  var pieces = List<Rect>(), joined = List<Rect>()
  for rect in open {
    invariant all_lie_in(pieces, open)

    for column in rect.column..rect.right() { pieces.push(Rect { ..rect, column, columns: 1 }) }
  }

  for piece in pieces.sorted_by(piece => (piece.column, piece.line)) {
    if joined.last() is some(above) and deepened(above, piece) is some(deeper) {
      joined[joined.size - 1] = deeper
    } else {
      joined.push(piece)
    }
  }

  joined
}

spec fn lies_in_pair(rect: Rect, a: Rect, b: Rect) -> Bool {
  every cell: Cell {
    if rect.has(cell) { a.has(cell) or b.has(cell) }
  }
}

// Joins two rectangles, if the first one's foot is the second one's top.
fn deepened(above: Rect, below: Rect) -> Rect? {
  claim if result is some(rect) { lies_in_pair(rect, above, below) }

  if below != (Rect { ..above, line: above.bottom(), lines: below.lines }) { return none }
  Rect { ..above, lines: above.lines + below.lines }
}

// Joins two rectangles that are side by side, over the lines that they share.
fn widened(left: Rect, right: Rect) -> Rect? {
  claim if result is some(rect) { lies_in_pair(rect, left, right) }

  line = max(left.line, right.line)
  lines = min(left.bottom(), right.bottom()) - line
  if left.right() != right.column or lines < 1 { return none }
  Rect { column: left.column, line, columns: left.columns + right.columns, lines }
}
