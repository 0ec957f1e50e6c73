import random
import ./pile { Pile }

const inside = PageShape { columns: 4, lines: 100, column_width: 14, is_front: false }

fn empty_hole() -> Hole { Hole.above(Pile(4, 100, 0)) }

// The stories are in order of priority.
fn queue_of(lengths: [Int]) -> List<Candidate> {
  List.filled_by(lengths.size, story => {
    length = lengths[story]
    Candidate { story, priority: story + 1, weight: 1, length, lines: length }
  })
}

test "with no stories, the page is open" {
  expect make_up(inside, empty_hole(), [])
    == Makeup { blocks: [], open: [Rect { column: 0, line: 0, columns: 4, lines: 100 }] }
}

test "stories that can fill the page exactly do" {
  // The lead takes 4 by 50, and the others 3 by 50 and 1 by 50.
  queue = queue_of([172, 138, 46])
  makeup = make_up(inside, empty_hole(), queue)
  expect makeup.open.is_empty()
  expect makeup.blocks.map(each => each.block.room()).sorted() == [46, 138, 172]
}

test "the most important story that fits leads the page" {
  lead = make_up(inside, empty_hole(), queue_of([5000, 120, 200, 30])).blocks[0]
  expect lead.story == 1 and lead.block.rect.line == 0
  expect lead.block.headline_lines == fitting.lead_headline_lines
}

test "a brief from the back of the queue fills a small hole" {
  // The lead leaves 24 lines at the foot, which only suits the last story.
  queue = queue_of([276] + List.filled(20, 900) + [80])
  expect make_up(inside, empty_hole(), queue).blocks.map(each => each.story) == [0, 21]
}

test "a story that's promised this page gets on it from the back of the queue" {
  var queue = queue_of(List.filled(20, 180))
  queue[19] = Candidate { ..queue[19], is_promised: true, is_due: true, must_run: true }
  expect make_up(inside, empty_hole(), queue).blocks.any(each => each.story == 19)
}

fn promised(story: Candidate) -> Candidate {
  Candidate { ..story, is_promised: true, is_due: true, must_run: true }
}

// These are as costly to trim or to leave out as any story can be.
fn pressing_queue(lengths: [Int]) -> List<Candidate> {
  queue_of(lengths).map(story => Candidate { ..story, weight: 4, is_due: true, must_run: true })
}

test "several stories give way, so that a promised one runs whole" {
  var queue = pressing_queue([52] + List.filled(20, 64) + [200])
  queue[21] = promised(Candidate { ..queue[21], weight: 1 })
  makeup = make_up(inside, empty_hole(), queue)
  expect makeup.loss_of(queue[21]) == 0 and makeup.blocks[0].story == 0
}

test "a promised story that could fill the page shares it with other promised ones" {
  var queue = queue_of([500, 3, 3, 5]).map(story => promised(story))
  queue[0].weight = 4
  makeup = make_up(inside, empty_hole(), queue)
  expect makeup.blocks[0].story == 0 and queue[1..].all(story => makeup.loss_of(story) == 0)
}

test "as a last resort, a promised story takes over a block, and its owner gets the rest" {
  var queue = queue_of([372, 20])
  queue[1] = promised(queue[1])
  var search = Search { page: inside, queue, open_line_cost: 12, effort_left: 0 }
  full = make_up(inside, empty_hole(), queue[..1])
  var page = Draft { hole: Hole.above(Pile(4, 100, 100)), waiting: [1], makeup: full, cost: 0 }
  search.take_over(edit page, 1)
  makeup = page.makeup
  expect makeup.blocks.map(each => each.story) == [1, 0] and makeup.loss_of(queue[1]) == 0
  expect makeup.blocks.sum(each => each.block.rect.area()) + makeup.open.sum(rect => rect.area())
    == 400
}

// The audit would refuse the whole plan if this were ever false.
test "a promised story takes over any block that could take it whole" {
  rect = Rect { column: 0, line: 0, columns: each(1..5), lines: each(6, 7, 8, 11, 17, 24, 44) }
  block = Block { rect, headline_lines: 3, picture: none }
  makeup = Makeup { blocks: [Assignment { story: 0, block }], open: [] }
  later_room = each(0, 500)
  for length in 1..=rect.area() {
    if length > rect.columns * (rect.lines - if length < 40 { 3 } else { 4 }) { continue }
    var queue = queue_of([block.room(), length])
    queue[1] = promised(Candidate { ..queue[1], later_room })
    var search = Search { page: inside, queue, open_line_cost: 12, effort_left: 0 }
    var page = Draft { hole: Hole.above(Pile(4, 100, 100)), waiting: [1], makeup, cost: 0 }
    search.take_over(edit page, 1)
    expect page.makeup.block_of(queue[1]) is not none
  }
}

test "a promised story that got the rest of one block doesn't take over another" {
  var queue = queue_of([372, 20, 20])
  queue[1] = promised(queue[1])
  queue[2] = promised(queue[2])
  var search = Search { page: inside, queue, open_line_cost: 12, effort_left: 0 }
  full = make_up(inside, empty_hole(), queue[..1])
  var page = Draft { hole: Hole.above(Pile(4, 100, 100)), waiting: [1, 2], makeup: full, cost: 0 }
  for position in search.promises_waiting(page) { search.take_over(edit page, position) }
  expect page.makeup.blocks.map(each => each.story).sorted() == [0, 1, 2]
}

test "blocks and open space use the whole hole, and no story is on it twice" (lengths: [u8; 5]) {
  makeup = make_up(inside, empty_hole(), queue_of(lengths.map(length => Int(length) + 1)))
  expect makeup.blocks.sum(each => each.block.rect.area()) + makeup.open.sum(rect => rect.area())
    == 400
  expect Set.of(makeup.blocks.map(each => each.story)).size == makeup.blocks.size
}

test "butting headlines and stranded stories cost extra" {
  left = Rect { column: 0, line: 0, columns: 2, lines: 20 }
  block = Block { rect: left, headline_lines: 4, picture: none }
  page = Makeup { blocks: [Assignment { story: 0, block }], open: [Rect { ..left, line: 20 }] }
  expect neighbor_cost(page, Block { ..block, rect: Rect { ..left, column: 2 } }) > 0
  expect neighbor_cost(page, Block { ..block, rect: Rect { ..left, line: 40 } }) > 0
  expect neighbor_cost(page, Block { ..block, rect: Rect { ..left, column: 2, line: 40 } }) == 0
}

test "promised stories that all run by themselves all run among others too" {
  set_time_limit(120s)
  page = PageShape { ..inside, lines: 30 }
  hole = Hole.above(Pile(4, 30, 0))
  var full_pages = 0
  for seed in 0..40 {
    var rng = random.new(u32(seed))
    news = List.filled_by(3, _ => 30 + rng.below(90))
    var queue = pressing_queue(news + List.filled_by(11, _ => 2 + rng.below(20)))
    for edit story in queue[3..] { story = promised(story) }
    if make_up(page, hole, queue[3..]).blocks.size < 11 { continue }

    full_pages += 1
    makeup = make_up(page, hole, queue)
    expect queue[3..].all(story => makeup.block_of(story) is not none)
  }

  expect full_pages >= 10
}
