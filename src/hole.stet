// The news hole: the part of a page that's between the flag and the ads, and isn't used yet. It's
// cut into rectangles from the top down.
import ./pile { Pile }
import ./rect { Cell, Rect, times_covered }

// Each column is free from its top to its floor.
pub type Hole { tops: List<Int>, floors: List<Int> }
  claim @tops.size == @floors.size

// Some neighboring columns whose free space starts on the same line.
pub data Slot { column: Int, line: Int, columns: Int }

pub spec fn Hole.has(self, cell: Cell) -> Bool {
  0 <= cell.column < @tops.size and @tops[cell.column] <= cell.line < @floors[cell.column]
}

pub spec fn Hole.is_full(self) -> Bool {
  every cell: Cell { not @has(cell) }
}

// The slot's columns are free from its line, which is their top, for at least this many lines.
pub spec fn Hole.has_room(self, slot: Slot, lines: Int) -> Bool {
  0 <= slot.column < slot.column + slot.columns <= @tops.size
    and every column in slot.column..slot.column + slot.columns {
      @tops[column] == slot.line and slot.line + lines <= @floors[column]
    }
}

pub spec fn Hole.can_cut(self, rect: Rect) -> Bool {
  rect.lines > 0
    and @has_room(Slot { column: rect.column, line: rect.line, columns: rect.columns }, rect.lines)
}

pub fn Hole.above(pile: Pile) -> Hole {
  // It's all of the page below the flag that the pile doesn't cover.
  claim every cell: Cell {
    Int(result.has(cell))
        + pile.ads.count(placed => placed.rect.has(cell))
        + times_covered(pile.gaps, cell)
      == Int(0 <= cell.column < pile.columns and pile.flag <= cell.line < pile.lines)
  }

  Hole { tops: List.filled(pile.columns, Int(pile.flag)), floors: pile.floors }
}

// Nothing but the rectangle is free.
pub fn Hole.within(rect: Rect) -> Hole {
  claim every cell: Cell { result.has(cell) == rect.has(cell) }
  claim every inner: Rect { result.can_cut(inner) == rect.has_at_top(inner) }

  tops = List.filled(rect.column, rect.bottom()) + List.filled(rect.columns, rect.line)
  Hole { tops, floors: List.filled(rect.right(), rect.bottom()) }
}

pub fn Hole.area(self) -> Int { @floors.sum() - @tops.sum() }

fn Hole.is_free(self, column: Int) -> Bool { @tops[column] < @floors[column] }

// Returns the highest slot, or the leftmost of several. There's none once the hole is full.
pub fn Hole.next_slot(self) -> Slot? {
  claim if result is some(slot) { @has_room(slot, 1) } else { @is_full() }

  var highest: Int? = none
  for column, top in @tops {
    if @is_free(column) and (highest is none or top < @tops[highest else column]) {
      highest = column
    }
  }

  column = try highest
  var end = column + 1
  while end < @tops.size and @is_free(end) and @tops[end] == @tops[column] { end += 1 }
  Slot { column, line: @tops[column], columns: end - column }
}

// Returns the line where a rectangle over these columns would meet an ad or the foot of the page.
pub fn Hole.floor(self, column: Int, columns: Int) -> Int {
  claim every under in column..column + columns { result <= @floors[under] }
  claim any under in column..column + columns { result == @floors[under] }

  @floors[column..column + columns].min() else panic("a rectangle is at least a column wide")
}

// Lists the lines where a rectangle in this slot could end level with something: its floor, or what
// lies to either side of it.
pub fn Hole.levels(self, slot: Slot) -> List<Int> {
  claim if @has_room(slot, 1) {
    every level in result { slot.line < level and @has_room(slot, level - slot.line) }
  }

  floor = @floor(slot.column, slot.columns)
  var levels: List<Int> = [floor]
  for beside in [slot.column - 1, slot.column + slot.columns] {
    if not 0 <= beside < @tops.size { continue }
    for level in [@tops[beside], @floors[beside]] {
      if slot.line < level < floor { levels.push_unique(level) }
    }
  }

  levels
}

// Lists the slot's columns that go deeper than the one to their left.
pub fn Hole.steps_down(self, slot: Slot) -> List<Int> {
  List
    .filled_by(slot.columns - 1, at => slot.column + 1 + at)
    .filter(column => @floors[column - 1] < @floors[column])
}

// Returns the least of the slot to give up, when nothing fits it, for the next slot to be
// different.
pub fn Hole.strip(self, slot: Slot) -> Rect {
  claim if @has_room(slot, 1) { @can_cut(result) }

  end = @levels(slot).min() else panic("the floor is a level")
  Rect { column: slot.column, line: slot.line, columns: slot.columns, lines: end - slot.line }
}

// Adds up the space that `rect` would leave beneath it in pieces of less than `lines` lines.
pub fn Hole.slivers_under(self, rect: Rect, lines: Int) -> Int {
  @floors[rect.column..rect.right()].sum(floor => if floor - rect.bottom() < lines {
    floor - rect.bottom()
  } else {
    0
  })
}

// Says whether a rectangle of this size would fit anywhere in a hole that hasn't been cut.
pub fn Hole.can_hold(self, columns: Int, lines: Int) -> Bool {
  for column in 0..=@tops.size - columns {
    if @floor(column, columns) - @tops[column] >= lines { return true }
  }

  false
}

pub fn Hole.cut(edit self, rect: Rect) {
  require rect.lines > 0 and rect.bottom() <= @floor(rect.column, rect.columns)
  require @tops[rect.column..rect.right()].all(top => top == rect.line)
  proved require @can_cut(rect)
  claim every cell: Cell {
    Int(@has(cell)) + Int(rect.has(cell)) == Int((old self).has(cell))
  }

  for column in rect.column..rect.right() { @tops[column] = rect.bottom() }
}
