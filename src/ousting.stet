// Makes room in a revision for a promised or priority 1 story that's held, or loses over half.
part of late_news

// The story has just had its pick of the open space. Nothing changes unless it gains lines.
fn History.oust_for(self, edit board: Board, index: Size) {
  claim board.has_ads_of(old board)

  was = copy board.runs[index]
  var emptied = copy board, spared = List<Int>()
  emptied.take_back(index)
  loop {
    (opening, gained) = @first_gain(emptied, was, index, spared) else return
    var trial = gained

    // To save a story that's only cut, no other essential one is held, or newly cut by over half.
    at_risk = opening.ousted
      .map(each => Int(each.story))
      .filter(other => { not was.is_held() and board.runs[other].story.is_essential() })

    for other in at_risk { @take_turn(edit trial, other) }
    harmed = at_risk.filter(other => trial.runs[other].placed() < board.runs[other].lines_to_keep())
    if harmed.is_empty() {
      board = trial
      return
    }

    spared.append(harmed)
  }
}

// Returns the best opening that places more of the story than it had, and the board with it there.
fn History.first_gain(
  self,
  emptied: Board,
  was: Run,
  index: Size,
  spared: [Int],
) -> (Opening, Board)? {
  claim if result is some((_, board)) { board.has_ads_of(emptied) }

  var story = candidate(emptied.runs[index], emptied.picture_to_place(index))
  story.is_promised = was.story.page is not none
  story.may_drop_picture = was.parts.first()?.block.picture is none

  var found = List<Opening>()
  for page, occupants in occupants_for(emptied, was.story) {
    movable = occupants.filter(each => {
      not spared.has(each.story) and not @closed.pins(emptied.runs[each.story], page + 1)
    })

    if movable.is_empty() { continue }
    found.push(sparing_in_turn(emptied, page, story, movable) else continue)
  }

  found.sort_by(opening => {
    ranks = opening.ousted.map(each => importance(emptied.runs[each.story].story))
    (shortfall(story, opening.block), ranks)
  })

  for opening in found {
    var trial = copy emptied
    for each in opening.ousted { trial.take_back(each.story, opening.page) }
    put(edit trial, index, Place { page: opening.page, block: opening.block })
    pour(edit trial, index, @on_offer(trial), none)
    if trial.runs[index].trimmed < was.trimmed { return (opening, trial) }
  }

  none
}

pub fn importance(story: Story) -> (Int, Bool) { (-story.priority, story.is_essential()) }

fn occupants_for(board: Board, story: Story) -> List<List<Occupant>> {
  occupants_by_page(board.tonight, board.runs, story, Yielders.to(story))
}

// Starts with all the occupants gone, and lets each come back if the story does as well without it.
// The most important are asked first, and of those the smallest. The ousted stay in that order.
fn sparing_in_turn(board: Board, page: Size, story: Candidate, occupants: [Occupant]) -> Opening? {
  order = occupants
    .sorted_by(each => (importance(board.runs[each.story].story), -each.rect.area()))
    .reversed()
  var ousted = copy order
  var block = try start_in(board, page, story, ousted)
  for occupant in order {
    fewer = ousted.filter(other => other != occupant)
    if overlap(occupant.rect, block.rect) is not none {
      elsewhere = start_in(board, page, story, fewer) else continue
      if shortfall(story, elsewhere) > shortfall(story, block) { continue }
      block = elsewhere
    }

    ousted = fewer
  }

  Opening { page, block, ousted }
}

fn start_in(board: Board, page: Size, story: Candidate, ousted: [Occupant]) -> Block? {
  shape = PageShape.of(board.tonight, page)
  spaces = spaces_with(board.open[page], ousted)
  if story.is_promised { return leftovers.best_block(shape, spaces, story, true) }

  // A priority 1 story only keeps its picture if there's room for all its text too.
  leftovers.best_block(shape, spaces, story, false)
    else leftovers.best_block(shape, spaces, Candidate { ..story, picture: none }, true)
}

// Less is better. Only a promised story weighs its picture against its text.
fn shortfall(story: Candidate, block: Block) -> (Int, Bool) {
  loss = if story.is_promised { fitting.loss(story, block) } else { story.lines - block.room() }
  (max(loss, 0), block.picture is none)
}

// Sooner than hold a promised story, another new one that was promised its page is cut to share it.
fn History.share_page(self, edit board: Board, index: Size) {
  claim board.has_ads_of(old board)

  number = board.runs[index].story.page else return
  others = @unkept
    .filter(other => board.runs[other].story.page == number and not board.runs[other].is_held())
    .sorted_by(other => -board.runs[other].parts[0].block.rect.area())
  for other in others {
    page = number - 1
    var trial = copy board
    trial.take_back(other)
    space = leftovers.largest_spaces(trial.open[page]).max_by(space => space.area())
      else panic("a block was just opened up")
    pair = [other, index].map(story => Candidate {
      ..candidate(trial.runs[story], trial.picture_to_place(story)),
      story,
      is_promised: true,
      is_due: true,
      may_drop_picture: true,
    })

    shape = PageShape { ..PageShape.of(board.tonight, page), has_lead: false }
    blocks = makeup.make_up(shape, Hole.within(space), pair).blocks
    if blocks.size < 2 { continue }
    for each in blocks {
      put(edit trial, each.story, Place { page, block: each.block })
    }

    board = trial
    return
  }
}

// Says whether holding the story would break rule 7 or 10 of NOTES.md.
fn must_have_room(board: Board, story: Story) -> Bool {
  text = Story { ..story, picture: none }
  occupants_for(board, story).any(page => page.any(each => {
    is_lesser = story.priority == 1 and not board.runs[each.story].story.is_essential()
    (is_lesser and could_take(each.rect, text))
      or (story.page is not none and could_take(each.rect, story))
  }))
}

fn could_take(rect: Rect, story: Story) -> Bool {
  headline_lines = fitting.first_headline_depth(story.lines, false)
  block = Block { rect, headline_lines, picture: story.picture }
  body = rect.lines - headline_lines
  body >= fitting.shortest_leg
    and block.room() >= story.lines
    and not (story.picture is some(size) and (size.columns > rect.columns or size.lines > body))
}
