// The account of one story: where it runs, and what becomes of each of its lines.
import ./block { Block }
import ./edition { Edition, Picture, Story }
import ./rect { Cell, Rect }

// "Continued on page 5" takes the place of this much text.
pub const jump_lines = 1

// A jump is only planned with this many lines on each side of it. A shorter end is trimmed.
pub const shortest_part = 15

pub data Part {
  page: Int,  // This is the page's number, as in the two fields below.
  continued_from: Int?,
  continued_on: Int?,
  block: Block,
  lines: Int,  // This much of the story's text is placed here.
}

pub type Run {
  pub readonly story: Story,
  pub readonly parts: List<Part>,
  // These lines have no place. If the story is held, that's all of them.
  pub readonly trimmed: Int,
  pub readonly added: Int,  // The last part has room for this many more.
}
  // Placed and trimmed lines add up to the story's length.
  claim @parts.sum(part => part.lines) + @trimmed == @story.lines
  // No writer is told both to trim and to add.
  claim @trimmed >= 0 and @added >= 0 and (@trimmed == 0 or @added == 0)
  // No reader is sent to a part that has no text.
  claim every part in @parts { part.lines >= 1 }
  claim every part in @parts { part.block.is_sound() }
  // Each part but the last is exactly full, and points forward to the next, which points back.
  claim every i in 1..@parts.size {
    @parts[i - 1].page < @parts[i].page
      and @parts[i - 1].continued_on == @parts[i].page
      and @parts[i].continued_from == @parts[i - 1].page
      and @parts[i - 1].lines + jump_lines == @parts[i - 1].block.room()
  }
  // A part that leaves lines over can spare one for a jump.
  claim if @parts.last() is some(last) and @trimmed > 0 { last.lines > jump_lines }
  // The ends point nowhere, and the last part is exactly full once the writer has done as told.
  claim if @parts.first() is some(first) { first.continued_from is none }
  claim if @parts.last() is some(last) {
    last.continued_on is none and last.lines + @added == last.block.room()
  }

pub fn Run.new(story: Story) -> Run {
  claim result.story == story and result.parts.is_empty()

  Run { story, parts: [], trimmed: story.lines, added: 0 }
}

pub fn Run.placed(self) -> Int {
  claim result + @trimmed == @story.lines

  @parts.sum(part => part.lines)
}

pub fn Run.is_held(self) -> Bool { @parts.is_empty() }

pub fn Run.loses_over_half(self) -> Bool { 2 * @trimmed > @story.lines }

// It was promised its page, and runs there, but loses over half.
pub fn Run.is_stub(self) -> Bool {
  @story.page is not none and not @is_held() and @loses_over_half()
}

// The story was sent with a picture, and runs without it.
pub fn Run.has_dropped_picture(self) -> Bool {
  @story.picture is not none and @parts.first() is some(first) and first.block.picture is none
}

// Says whether the story, now sent with this picture, is as it was planned. Taking out a dropped
// picture is only doing as told.
pub fn Run.is_picture_unchanged(self, picture: Picture?) -> Bool {
  picture == @story.picture or (picture is none and @has_dropped_picture())
}

// This is the room that one more part would need, to take all the rest.
pub fn Run.lines_to_place(self) -> Int {
  @trimmed + if @is_held() { 0 } else { jump_lines }
}

// Any cut is better than holding it.
pub fn Run.must_run(self) -> Bool { not @is_held() or @story.is_essential() }

pub fn Run.wants_continuing(self) -> Bool { not @is_held() and @trimmed >= shortest_part }

// A jump would make a scrap of a continuation that's only just long enough.
pub fn Run.can_spare_a_jump(self) -> Bool {
  @parts.size < 2 or @parts[@parts.size - 1].lines - jump_lines >= shortest_part
}

// Says whether the story wants another block, and may have it on the page with this index.
pub fn Run.may_take_part(self, tonight: Edition, page: Size) -> Bool {
  if @is_held() { return tonight.may_start(@story, page) }
  @wants_continuing()
    and @parts.all(part => part.page <= page)
    and tonight.is_in_section(@story, page)
}

// No promised or priority 1 story is newly held for another's sake, or newly cut by over half.
pub fn Run.lines_to_keep(self) -> Int {
  if @is_held() or not @story.is_essential() { return 0 }
  if @loses_over_half() { 1 } else { Int(@story.lines).ceil_div(2) }
}

// The block has room for some text as well as a jump.
pub spec fn holds_text(block: Block) -> Bool {
  block.is_sound() and block.room() returns _ and block.room() > jump_lines
}

pub spec fn Run.times_on(self, page: Int, cell: Cell) -> Int {
  @parts.count(part => part.page == page and part.block.rect.has(cell))
}

pub spec fn Run.can_go_on(self, page: Int) -> Bool {
  @trimmed > 0 and every part in @parts { part.page < page }
}

// Pours as much of the rest as will fit into a block on a later page. A part only gives up a line
// for "Continued on" here, once the continuation has a place, so that none can point at nothing.
pub fn Run.extend(edit self, page: Int, block: Block) {
  require @trimmed > 0 and block.room() > jump_lines
  require if @parts.last() is some(last) { last.page < page and last.lines > jump_lines }
  proved require @can_go_on(page) and holds_text(block)
  claim @story == old @story and @parts.size == old @parts.size + 1
  claim @parts.last() is some(last) and last.page == page and last.block == block
  claim every index, part in old @parts {
    @parts[index].page == part.page and @parts[index].block == part.block
  }

  claim @parts.last()?.lines == min((old self).lines_to_place(), block.room())
  claim every index, part in old @parts {
    @parts[index].lines == part.lines - if index == @parts.size - 2 { jump_lines } else { 0 }
  }

  claim every number: Int {
    every cell: Cell {
      @times_on(number, cell)
        == (old self).times_on(number, cell) + Int(number == page and block.rect.has(cell))
    }
  }

  waiting = @lines_to_place()
  continued_from = @parts.last()?.page
  if not @is_held() {
    edit previous = @parts[@parts.size - 1]
    previous.continued_on = page
    previous.lines -= jump_lines
  }

  lines = min(waiting, block.room())
  @parts.push(Part { page, continued_from, continued_on: none, block, lines })
  @trimmed = waiting - lines
  @added = block.room() - lines
}

// Takes the last part back, and returns it. The one before has text in place of its jump.
pub fn Run.retract(edit self) -> Part {
  claim @story == old @story and @parts.size == old @parts.size - 1
  claim result == (old @parts)[@parts.size]
  claim every index, part in @parts {
    part.page == (old @parts)[index].page
      and part.block == (old @parts)[index].block
      and part.lines >= (old @parts)[index].lines
  }

  claim every number: Int {
    every cell: Cell {
      @times_on(number, cell) + Int(number == result.page and result.block.rect.has(cell))
        == (old self).times_on(number, cell)
    }
  }

  last = @parts.pop() else panic("a story that's held has no part to take back")
  @trimmed += last.lines
  @added = 0
  if not @parts.is_empty() {
    edit previous = @parts[@parts.size - 1]
    previous.continued_on = none
    previous.lines += jump_lines
    @trimmed -= jump_lines
  }

  last
}

// What one leg holds: some of the story's text, and below that, lines for the writer to add.
pub data FilledLeg { text: Rect, to_add: Rect }

// Shares a part's lines out among the legs of its block, as the dummy shows them.
pub fn Run.filled_legs(self, part: Part) -> List<FilledLeg> {
  // Every line that's placed, and every line to add, is in a leg. Only a jump's line is left over.
  claim if @parts.has(part) {
    result.sum(leg => leg.text.lines) == part.lines
      and result.sum(leg => leg.to_add.lines)
        == (if part.continued_on is none { @added } else { 0 })
      and part.block.legs().sum(leg => leg.lines)
        == part.lines + (if part.continued_on is none { @added } else { jump_lines })
  }

  var filled = List<FilledLeg>()
  var written = part.lines, wanted = if part.continued_on is none { @added } else { 0 }
  spec to_add = wanted
  legs = part.block.legs()
  for at, leg in legs {
    invariant filled.sum(each => each.text.lines) + written == part.lines
    invariant filled.sum(each => each.to_add.lines) + wanted == to_add
    invariant if part.lines >= 0 {
      written >= 0
        and wanted >= 0
        and written + wanted == max(part.lines + to_add - legs[..at].sum(each => each.lines), 0)
    }

    text = Rect { ..leg, lines: min(written, leg.lines) }
    short = Rect { ..leg, line: text.bottom(), lines: min(wanted, leg.lines - text.lines) }
    written -= text.lines
    wanted -= short.lines
    filled.push(FilledLeg { text, to_add: short })
  }

  filled
}
