// The news hole: the part of a page that's between the flag and the ads, and isn't used yet. It's
// cut into rectangles from the top down.
import ./pile { Pile }
import ./rect { Rect }

// Each column is free from its top to its floor.
pub type Hole { tops: List<Int>, floors: List<Int> }

// Some neighboring columns whose free space starts on the same line.
pub data Slot { column: Int, line: Int, columns: Int }

pub fn Hole.above(pile: Pile) -> Hole {
  Hole { tops: List.filled(pile.columns, Int(pile.flag)), floors: pile.floors }
}

// Nothing but the rectangle is free.
pub fn Hole.within(rect: Rect) -> Hole {
  tops = List.filled(rect.column, rect.bottom()) + List.filled(rect.columns, rect.line)
  Hole { tops, floors: List.filled(rect.right(), rect.bottom()) }
}

pub fn Hole.area(self) -> Int { @floors.sum() - @tops.sum() }

fn Hole.is_free(self, column: Int) -> Bool { @tops[column] < @floors[column] }

// Returns the highest slot, or the leftmost of several. There's none once the hole is full.
pub fn Hole.next_slot(self) -> Slot? {
  var highest: Int? = none
  for column, top in @tops {
    if @is_free(column) and (highest is none or top < @tops[highest else column]) {
      highest = column
    }
  }

  column = try highest
  var end = column + 1
  while end < @tops.size and @is_free(end) and @tops[end] == @tops[column] { end += 1 }
  Slot { column, line: @tops[column], columns: end - column }
}

// Returns the line where a rectangle over these columns would meet an ad or the foot of the page.
pub fn Hole.floor(self, column: Int, columns: Int) -> Int {
  @floors[column..column + columns].min() else panic("a rectangle is at least a column wide")
}

// Lists the lines where a rectangle in this slot could end level with something: its floor, or what
// lies to either side of it.
pub fn Hole.levels(self, slot: Slot) -> List<Int> {
  floor = @floor(slot.column, slot.columns)
  var levels: List<Int> = [floor]
  for beside in [slot.column - 1, slot.column + slot.columns] {
    if not 0 <= beside < @tops.size { continue }
    for level in [@tops[beside], @floors[beside]] {
      if slot.line < level < floor { levels.push_unique(level) }
    }
  }

  levels
}

// Returns the least of the slot to give up, when nothing fits it, for the next slot to be
// different.
pub fn Hole.strip(self, slot: Slot) -> Rect {
  end = @levels(slot).min() else panic("the floor is a level")
  Rect { column: slot.column, line: slot.line, columns: slot.columns, lines: end - slot.line }
}

// Adds up the space that `rect` would leave beneath it in pieces of less than `lines` lines.
pub fn Hole.slivers_under(self, rect: Rect, lines: Int) -> Int {
  @floors[rect.column..rect.right()].sum(floor => if floor - rect.bottom() < lines {
    floor - rect.bottom()
  } else {
    0
  })
}

// Says whether a rectangle of this size would fit anywhere in a hole that hasn't been cut.
pub fn Hole.can_hold(self, columns: Int, lines: Int) -> Bool {
  for column in 0..=@tops.size - columns {
    if @floor(column, columns) - @tops[column] >= lines { return true }
  }

  false
}

pub fn Hole.cut(edit self, rect: Rect) {
  require rect.lines > 0 and rect.bottom() <= @floor(rect.column, rect.columns)
  require @tops[rect.column..rect.right()].all(top => top == rect.line)

  for column in rect.column..rect.right() { @tops[column] = rect.bottom() }
}
