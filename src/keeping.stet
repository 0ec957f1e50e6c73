// Puts back the ads and blocks of a kept plan that still suit tonight's edition.
import ./block { Block }
import ./board { Board }
import ./closing { ClosedPages }
import ./edition { Edition, Picture }
import ./fitting { PageShape }
import ./late_news
import ./leftovers
import ./plan_file { Kept }
import ./rect { Rect, without }
import ./run { Run, jump_lines, shortest_part }

pub fn what_is_kept(tonight: Edition, kept: Kept, closed: ClosedPages) -> Board {
  claim result.is_for(tonight)

  var board = Board(tonight)
  for page in 0..min(tonight.pages.size, kept.plan.piles.size) { keep_ads(edit board, kept, page) }

  earlier = Map.of(kept.plan.runs, run => (run.story.slug, run))
  for index, story in tonight.stories {
    keep_story(edit board, closed, index, earlier.get(story.slug) else continue)
  }

  for index, story in tonight.stories {
    rejoin(edit board, kept, closed, index, earlier.get(story.slug) else continue)
  }

  board
}

fn keep_ads(edit board: Board, kept: Kept, page: Size) {
  rects = Map.of(kept.plan.piles[page].ads, placed => (placed.booking.ad.name, placed.rect))
  claimants = board.tonight.ads.filter(ad => rects.has(ad.name))

  // Who stays is settled on a trial board, so that the pile can keep its old order.
  var trial = copy board, staying = Set<Text>()
  for ad in claimants.sorted_by(ad => ad.page != page + 1) {
    rect = rects.get(ad.name) else panic("it was on this page")
    if trial.put_ad(ad.name, page, rect) { staying.add(ad.name) }
  }

  for name, rect in rects {
    if staying.has(name) and not board.put_ad(name, page, rect) { panic("it suited the trial") }
  }
}

// The board refuses a block where the story may no longer be, and a continuation that's a scrap.
fn keep_story(edit board: Board, closed: ClosedPages, index: Size, earlier: Run) {
  story = board.tonight.stories[index]
  if not blocks_suit_picture(earlier, story.picture, closed) { return }
  for part in earlier.parts {
    block = if story.lines < earlier.story.lines and not closed.has(part.page) {
      shortened(part.block, board.runs[index])
    } else {
      part.block
    }

    if not board.put_block(index, part.page - 1, block) { return }
  }
}

// It's too late to put a dropped picture on a closed page, so there it may change in any way.
fn blocks_suit_picture(earlier: Run, picture: Picture?, closed: ClosedPages) -> Bool {
  earlier.is_picture_unchanged(picture)
    or (earlier.has_dropped_picture() and closed.has(earlier.parts[0].page))
}

// Takes the foot off the story's next block, if its writer would have too much to add.
fn shortened(block: Block, run: Run) -> Block {
  lines = run.lines_to_place()
  if block.room() - lines <= fitting.most_to_add(run.story.lines, block) { return block }
  depth = block.headline_lines + fitting.body_depth(lines, block.picture, block.rect.columns)
  Block { ..block, rect: Rect { ..block.rect, lines: depth } }
}

// A closed page's jumps have to stay true. So if the story has lost a block that one pins, it gets
// another on the same page, and then its closed blocks back.
fn rejoin(edit board: Board, kept: Kept, closed: ClosedPages, index: Size, earlier: Run) {
  pinned = earlier.parts.filter(part => closed.pins(earlier, part.page))
  for at in board.runs[index].parts.size..pinned.size {
    (page, is_closed) = (pinned[at].page - 1, closed.has(pinned[at].page))
    if page >= board.open.size or (at == 0 and is_closed) { return }
    block = if is_closed {
      pinned[at].block
    } else {
      later = pinned[at + 1..].sum(part => part.lines)
      new_block(board, kept, closed, board.runs[index], page, later) else return
    }

    if not board.put_block(index, page, block) { return }
  }
}

// Finds the story's next block, which leaves `later` lines for those after it. It stays out of the
// other stories' pinned blocks, since they may have to rejoin too.
fn new_block(
  board: Board,
  kept: Kept,
  closed: ClosedPages,
  run: Run,
  page: Size,
  later: Int,
) -> Block? {
  var open = copy board.open[page]
  for other in kept.plan.parts_on(page + 1) {
    if other.run.story.slug != run.story.slug and closed.pins(other.run, other.part.page) {
      open = without(open, other.part.block.rect)
    }
  }

  var story = late_news.candidate(run, if run.is_held() { run.story.picture } else { none })
  story.may_drop_picture = true
  if later > 0 {
    story.lines = max(story.lines - later, shortest_part) + jump_lines
  }

  spaces = leftovers.largest_spaces(open)
  leftovers.best_block(PageShape.of(board.tonight, page), spaces, story, true)
}
