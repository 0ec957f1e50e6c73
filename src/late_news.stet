// Places stories and ends around what a revision has kept.
part ousting

import ./block { Block }
import ./board { Board }
import ./closing { ClosedPages }
import ./edition { Edition, Picture, Story }
import ./fitting { Candidate, PageShape }
import ./hole { Hole }
import ./leftovers
import ./makeup
import ./openings { Occupant, Opening, Yielders, occupants_by_page, spaces_with }
import ./plan_file { Kept }
import ./rect { Rect, overlap }
import ./run { Run, jump_lines, shortest_part }

// What the kept plan left out, and the space that it passed up.
type History {
  closed: read ClosedPages,
  runs: Map<Text, Run>,       // These are listed by slug.
  spaces: List<List<Rect>?>,  // These are listed by page.
  unkept: List<Int>,          // These stories have no kept block.
}

type Place { page: Size, block: Block }

pub fn place_stories(edit board: Board, kept: Kept, closed: ClosedPages) {
  claim board.has_ads_of(old board)

  tonight = board.tonight
  history = History {
    closed,
    runs: Map.of(kept.plan.runs, run => (run.story.slug, run)),
    spaces: tonight.page_indexes().map(page => kept.spaces_on(tonight, page)),
    unkept: List
      .filled_by(board.runs.size, index => index)
      .filter(index => board.runs[index].is_held()),
  }

  // A story that's ousted may leave room for one that has had its turn, so the essential ones go
  // round again before any other gets it.
  loop {
    if history.take_turns(edit board, run => run.is_held() and run.story.is_essential()) {
      continue
    }

    if not history.take_turns(edit board, _ => true) { return }
  }
}

// Returns true if any of the chosen stories has gained a block.
fn History.take_turns(self, edit board: Board, is_chosen: fn(Run) -> Bool) -> Bool {
  claim board.has_ads_of(old board)

  var has_changed = false
  for index in @queue(board).filter(index => is_chosen(board.runs[index])) {
    had = board.runs[index].parts.size
    @take_turn(edit board, index)
    if board.runs[index].parts.size > had { has_changed = true }
  }

  has_changed
}

fn History.take_turn(self, edit board: Board, index: Size) {
  claim board.has_ads_of(old board)

  before = copy board.runs[index]
  picture = board.picture_to_place(index)
  take_open_space(edit board, index, @spaces_for(board, before), picture)
  if not before.is_held() or not before.story.is_essential() { return }

  needs_room = if @is_as_it_was(before) {
    board.runs[index].is_held() and must_have_room(board, before.story)
  } else {
    board.runs[index].loses_over_half()
  }

  if not needs_room { return }
  @oust_for(edit board, index)
  if board.runs[index].is_held() { @share_page(edit board, index) }

  // A closed page has pinned the block that it's owed, so it takes even space that it passed up.
  if board.runs[index].is_held() and must_have_room(board, before.story) {
    take_open_space(edit board, index, @on_offer(board), picture)
  }
}

// The story has the fields and the parts that it had in the kept plan.
fn History.is_as_it_was(self, run: Run) -> Bool {
  earlier = @runs.get(run.story.slug) else return false
  earlier.parts == run.parts
    and earlier.is_picture_unchanged(run.story.picture)
    and earlier.story == (Story { ..run.story, picture: earlier.story.picture })
}

// Lists the stories that want space. Promised ones start first, from the back of the paper, so that
// one's continuation doesn't take another's page. The rest go by priority, with ends ahead.
fn History.queue(self, board: Board) -> List<Int> {
  List
    .filled_by(board.runs.size, index => index)
    .filter(index => @wants_space(board.runs[index]))
    .sorted_by(index => {
      run = board.runs[index]
      promised = if run.is_held() { Int(run.story.page else 0) } else { 0 }
      (-promised, run.story.priority, run.is_held(), @is_as_it_was(run))
    })
}

// A story that ends on a closed page can't be given a jump line.
fn History.wants_space(self, run: Run) -> Bool {
  last = run.parts.last() else return true
  run.wants_continuing() and not @closed.has(last.page)
}

// Lists each page's largest spaces. A closed page has none to offer.
fn History.on_offer(self, board: Board) -> List<List<Rect>> {
  board.tonight.page_indexes().map(page => {
    if @closed.has(page + 1) { List<Rect>() } else { leftovers.largest_spaces(board.open[page]) }
  })
}

// Leaves out the spaces that the story has passed up as it is.
fn History.spaces_for(self, board: Board, run: Run) -> List<List<Rect>> {
  var offered = @on_offer(board)
  if not @is_as_it_was(run) { return offered }
  for page, edit spaces in offered {
    if @spaces[page] == spaces { spaces.clear() }
  }

  offered
}

fn take_open_space(edit board: Board, index: Size, spaces: [List<Rect>], picture: Picture?) {
  story = board.tonight.stories[index]
  if not board.runs[index].is_held() { return pour(edit board, index, spaces, none) }

  pour(edit board, index, spaces, picture)
  if picture is not none and board.runs[index].trimmed > 0 {
    with_picture = harm_to(board.runs[index])
    start_again(edit board, index, spaces, none)
    if with_picture <= harm_to(board.runs[index]) {
      start_again(edit board, index, spaces, picture)
    }
  }

  if board.runs[index].loses_over_half() and not story.is_essential() { board.take_back(index) }
}

fn start_again(edit board: Board, index: Size, spaces: [List<Rect>], picture: Picture?) {
  board.take_back(index)
  pour(edit board, index, spaces, picture)
}

// Less is better. A promised story doesn't drop its picture just to keep half its lines.
fn harm_to(run: Run) -> (Bool, Bool, Int) {
  first = run.parts.first() else return (true, true, 0)
  story = candidate(run, run.story.picture)
  loss = fitting.trim_cost(story, run.trimmed) + fitting.picture_cost(story, first.block)
  (false, run.loses_over_half() and run.story.page is none, loss)
}

// Gives the story one block after another. If it has yet to start, the first has this picture.
fn pour(edit board: Board, index: Size, spaces: [List<Rect>], picture: Picture?) {
  while next_place(board.tonight, spaces, board.runs[index], picture) is some(place) {
    put(edit board, index, place)
  }
}

fn put(edit board: Board, index: Size, place: Place) {
  if not board.put_block(index, place.page, place.block) { panic("the block was found for it") }
}

// Returns the first place that takes all the rest, or else the first of the fewest that would.
fn next_place(tonight: Edition, spaces: [List<Rect>], run: Run, picture: Picture?) -> Place? {
  if not run.can_spare_a_jump() { return none }
  story = candidate(run, if run.is_held() { picture } else { none })
  var places = List<Place>()
  for page, on_page in spaces {
    if not run.may_take_part(tonight, page) { continue }
    block = leftovers.best_block(PageShape.of(tonight, page), on_page, story, true) else continue
    if block.room() >= story.lines { return Place { page, block } }
    places.push(Place { page, block })
  }

  places.sort_by(place => -place.block.room())
  var first = try places.first()
  var end = story.lines - first.block.room()
  for place in places[1..] {
    if end < shortest_part or place.block.room() - jump_lines < shortest_part { break }
    if place.page < first.page { first = place }
    end -= place.block.room() - jump_lines
  }

  first
}

pub fn fits_whole(board: Board, page: Size, spaces: [Rect], index: Size) -> Bool {
  story = candidate(board.runs[index], board.picture_to_place(index))
  leftovers.best_block(PageShape.of(board.tonight, page), spaces, story, false) is not none
}

// Stories are placed one at a time, so none is weighed against another, or waits for a later page.
pub fn candidate(run: Run, picture: Picture?) -> Candidate {
  Candidate {
    story: 0,
    priority: run.story.priority,
    weight: 1,
    length: run.story.lines,
    lines: run.lines_to_place(),
    picture,
    is_continuation: not run.is_held(),
    must_run: true,
    least_room: if run.is_held() { 0 } else { shortest_part },
  }
}
