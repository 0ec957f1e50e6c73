// The house style: which blocks a story may have in a slot, and how unwelcome each one is.
//
// Costs only mean something beside each other. A line of open space costs `open_line_cost`.
import ./block { Block, picture_area }
import ./edition { Edition, Picture }
import ./hole { Hole, Slot }
import ./rect { Rect }
import ./run { holds_text, jump_lines, shortest_part }

pub const open_line_cost = 12

pub const shortest_leg = 3
pub const lead_headline_lines = 7

// A story that wants space on the page that's being made up.
pub data Candidate {
  story: Int,  // This is its index in the edition.
  priority: Int,
  weight: Int,  // This scales the cost of cutting it, or of leaving it out.
  length: Int,
  lines: Int,  // These still need a place.
  picture: Picture? = none,
  is_continuation: Bool = false,
  is_due: Bool = false,       // It can't wait for a later page.
  is_promised: Bool = false,  // It has to start on this page.
  is_spare: Bool = false,     // More important stories need all the space that's left.
  must_run: Bool = false,     // Any cut is better than holding it.
  may_drop_picture: Bool = false,
  later_room: Int = 0,  // Later pages could take this many of its lines.
  least_room: Int = 0,  // It can't have a block with less room than this.

  // These are only set when the paper is made up again.
  is_owed: Bool = false,    // Room is being made for all of it.
  must_stay: Bool = false,  // It has to keep a block on this page while that's done.
  may_go_between_ads: Bool = false,
}

// Other stories give way to this one.
pub fn Candidate.is_favored(self) -> Bool { @is_promised or @is_owed or @must_stay }

pub fn Candidate.area(self) -> Int { @lines + picture_area(@picture) }

pub data PageShape {
  columns: Int,
  lines: Int,         // These are the lines below the flag.
  column_width: Int,  // This is measured in lines, to compare a block's width with its depth.
  is_front: Bool,
  has_lead: Bool = true,  // It has none if only some open space on the page is being made up.
}

pub fn PageShape.of(tonight: Edition, page: Size) -> PageShape {
  grid = tonight.grid
  PageShape {
    columns: grid.columns,
    lines: grid.lines - tonight.pages[page].flag,
    column_width: ((grid.column_width + grid.gutter) / grid.leading).ceil().to_int()
      else panic("the grid's measures are bounded"),
    is_front: page == 0,
  }
}

pub data Fit { block: Block, cost: Int }

// The block has room enough for text, and has the story's own picture unless that may be dropped.
pub spec fn Candidate.may_have(self, block: Block) -> Bool {
  holds_text(block)
    and block.room() >= @least_room
    and (block.picture == @picture or (block.picture is none and @may_drop_picture))
}

// Calls `offer` with each block that the story could have at either end of the slot, or between ads
// if it may go there. Some of them stop short, to leave room below for the `followers`.
pub fn each_fit(
  page: PageShape,
  hole: Hole,
  slot: Slot,
  story: Candidate,
  is_lead: Bool,
  followers: [Candidate],
  offer: fn(Fit),
) {
  proved require hole.has_room(slot, 1)

  headline_lines = headline_depth(story, is_lead)
  beside_ads = if story.may_go_between_ads { hole.steps_down(slot) } else { List<Int>() }
  for columns in 1..=slot.columns {
    rightmost = slot.column + slot.columns - columns
    for choice in 0..2 + beside_ads.size {
      column = match choice {
        0 => slot.column
        1 => rightmost
        else => beside_ads[choice - 2]
      }

      if choice > 0 and not slot.column < column <= rightmost { continue }
      place = Slot { column, line: slot.line, columns }
      yielding = yielding_depths(hole, place, followers)
      for drops_picture in [false, true] {
        if drops_picture and (story.picture is none or not story.may_drop_picture) { continue }
        picture = if drops_picture { none } else { story.picture }
        var tried = depths(page, hole, place, story, headline_lines, picture)
        for depth in yielding {
          invariant every each in tried { hole.has_room(place, each) }

          tried.push_unique(depth)
        }

        for lines in tried {
          rect = Rect { column, line: slot.line, columns, lines }
          block = Block { rect, headline_lines, picture }
          if not is_well_formed(block) or block.room() < story.least_room { continue }
          cost = copy_cost(page, story, block) else continue
          offer(Fit { block, cost: cost + shape_cost(page, story, block, is_lead) })
        }
      }
    }
  }
}

fn headline_depth(story: Candidate, is_lead: Bool) -> Int {
  if story.is_continuation { 3 } else { first_headline_depth(story.length, is_lead) }
}

pub fn first_headline_depth(length: Int, is_lead: Bool) -> Int {
  if length < 40 { return 3 }
  if is_lead { lead_headline_lines } else { 4 }
}

pub fn is_headline_depth(lines: Int) -> Bool { lines is 3 | 4 or lines == lead_headline_lines }

// Returns the least depth in which a story of this length can lead a page with its picture, or none
// if it's too short to fill the legs beside the picture.
pub fn shallowest_lead(length: Int, picture: Picture, columns: Int) -> Int? {
  headline_lines = first_headline_depth(length, true)
  lines = headline_lines + body_depth(1, picture, columns)
  block = Block { rect: Rect { column: 0, line: 0, columns, lines }, headline_lines, picture }
  if block.room() - length > most_to_add(length, block) { none } else { lines }
}

// Lists the depths worth trying: the one that the story needs, those that line up with something,
// and a few at which to break off a story that can be continued.
fn depths(
  page: PageShape,
  hole: Hole,
  place: Slot,
  story: Candidate,
  headline_lines: Int,
  picture: Picture?,
) -> List<Int> {
  claim if hole.has_room(place, 1) {
    every depth in result { hole.has_room(place, depth) }
  }

  needed = headline_lines + body_depth(story.lines, picture, place.columns)
  deepest = hole.floor(place.column, place.columns) - place.line
  var depths = hole.levels(place).map(level => level - place.line)
  if needed < deepest { depths.push_unique(needed) }
  if story.later_room > 0 or story.is_due {
    for depth in [page.lines / 4, page.lines / 3, page.lines / 2] {
      if depth < min(needed, deepest) { depths.push_unique(depth) }
    }
  }

  // It may have to make do with its least, or share the page with another that's owed room.
  if not story.must_stay { return depths }
  for lines in [story.least_room, story.lines.ceil_div(2)] {
    depth = headline_lines + body_depth(lines, picture, place.columns)
    if depth < deepest { depths.push_unique(depth) }
  }

  depths
}

// Lists the depths that leave room below for the first follower, the first two and so on, whether
// they're as wide as the place or only as their pictures. One more goes halves with them.
// If some have to stay on the page, the followers are tried squeezed as well as whole.
fn yielding_depths(hole: Hole, place: Slot, followers: [Candidate]) -> List<Int> {
  claim if hole.has_room(place, 1) {
    every depth in result { hole.has_room(place, depth) }
  }

  if followers.is_empty() { return [] }
  deepest = hole.floor(place.column, place.columns) - place.line
  var depths: List<Int> = [deepest / 2]
  for (is_narrow, is_squeezed) in [(false, false), (true, false), (false, true), (true, true)] {
    if is_squeezed and not followers.any(story => story.must_stay) { break }
    var depth = deepest
    for story in followers {
      (lines, picture) = if is_squeezed { squeezed(story) } else { (story.lines, story.picture) }
      columns = if is_narrow and picture is some(size) { size.columns } else { place.columns }
      depth -= headline_depth(story, false) + body_depth(lines, picture, columns)
      if depth > 0 { depths.push_unique(depth) }
    }
  }

  depths
}

// Returns the text and the picture that the story can't do without.
fn squeezed(story: Candidate) -> (Int, Picture?) {
  lines = if story.must_stay and not story.is_owed { story.least_room } else { story.lines }
  (lines, if story.may_drop_picture { none } else { story.picture })
}

// This is the depth that the text and the picture need below the headline.
pub fn body_depth(lines: Int, picture: Picture?, columns: Int) -> Int {
  var body = max((lines + picture_area(picture)).ceil_div(columns), shortest_leg)
  if picture is some(size) {
    if body < size.lines { body = size.lines }
    if size.lines < body < size.lines + shortest_leg { body = size.lines + shortest_leg }
  }

  body
}

// The picture has to be inside the block, and no leg may be a stub.
pub fn is_well_formed(block: Block) -> Bool {
  body = block.rect.lines - block.headline_lines
  if body < shortest_leg or block.room() <= jump_lines { return false }
  size = block.picture else return true
  size.columns <= block.rect.columns and (body == size.lines or body >= size.lines + shortest_leg)
}

// Returns what the block costs the writer and the reader, or none if it asks too much of them.
fn copy_cost(page: PageShape, story: Candidate, block: Block) -> Int? {
  room = block.room()
  if room >= story.lines {
    added = room - story.lines
    if added > most_to_add(story.length, block) { return none }
    return 3 * added + 30 * added * added / max(story.length, shortest_part)
  }

  rest = story.lines - room
  continued = if rest >= shortest_part { min(rest, story.later_room) } else { 0 }
  trimmed = rest - continued
  if continued > 0 and room - jump_lines < shortest_part { return none }
  if 2 * trimmed > story.length and not story.must_run { return none }
  trim_cost(story, trimmed) + if continued > 0 { jump_cost(page, story, continued) } else { 0 }
}

pub fn most_to_add(length: Int, block: Block) -> Int { length / 5 + unavoidable_slack(block) }

// A block grows by a line in every column at once, and a wide picture needs whole legs below it.
fn unavoidable_slack(block: Block) -> Int {
  block.rect.columns + shortest_leg * (block.picture?.columns else 1)
}

// Readers expect a jump from the front page, dislike one inside, and resent a second.
fn jump_cost(page: PageShape, story: Candidate, continued: Int) -> Int {
  if story.is_continuation { return 1500 + 4 * continued }
  if page.is_front { 100 } else { 450 }
}

// A light trim is cheap. A heavy one soon costs nearly as much as losing the story.
pub fn trim_cost(story: Candidate, trimmed: Int) -> Int {
  rising = 2 * trimmed + 40 * trimmed * trimmed / story.length
  story.weight * min(rising, 9 * story.length + trimmed)
}

fn shape_cost(page: PageShape, story: Candidate, block: Block, is_lead: Bool) -> Int {
  rect = block.rect
  too_tall = max(rect.lines - 3 * rect.columns * page.column_width, 0)
  too_flat = max(2 * rect.columns + 2 - (rect.lines - block.headline_lines), 0)
  var cost = 3 * too_tall + 12 * too_flat

  // The lead needs a wide headline, but it shouldn't crowd the other news off the front page.
  if is_lead { cost += 150 * max(page.columns * 2 / 3 - rect.columns, 0) }
  if page.is_front and story.later_room > 0 {
    share = if is_lead { 45 } else { 20 }
    cost += 3 * max(rect.area() - page.columns * page.lines * share / 100, 0)
  }

  cost + picture_cost(story, block)
}

pub fn picture_cost(story: Candidate, block: Block) -> Int {
  if block.picture is none and story.picture is not none { 1000 * story.weight } else { 0 }
}

// Weighs all of the story that the block has no room for, even if a later page could take it.
pub fn loss(story: Candidate, block: Block) -> Int {
  trim_cost(story, max(story.lines - block.room(), 0)) + picture_cost(story, block)
}
