// A rectangle on the grid. Columns count from the left and lines from the top, both from 0.
pub data Rect { column: Int, line: Int, columns: Int, lines: Int }

pub fn Rect.right(self) -> Int { @column + @columns }
pub fn Rect.bottom(self) -> Int { @line + @lines }
pub fn Rect.area(self) -> Int { @columns * @lines }

// One line of one column. Claims say that space is shared out exactly by counting what's on each.
pub data Cell { column: Int, line: Int }

pub spec fn Rect.has(self, cell: Cell) -> Bool {
  @column <= cell.column < @column + @columns and @line <= cell.line < @line + @lines
}

pub spec fn Rect.has_at_top(self, inner: Rect) -> Bool {
  @column <= inner.column < inner.column + inner.columns <= @column + @columns
    and inner.line == @line
    and 0 < inner.lines <= @lines
}

pub spec fn are_apart(a: Rect, b: Rect) -> Bool {
  a.column + a.columns <= b.column
    or b.column + b.columns <= a.column
    or a.line + a.lines <= b.line
    or b.line + b.lines <= a.line
}

pub spec fn times_covered(rects: [Rect], cell: Cell) -> Int { rects.count(rect => rect.has(cell)) }

pub spec fn lies_in(rect: Rect, open: [Rect]) -> Bool {
  every cell: Cell {
    if rect.has(cell) { times_covered(open, cell) > 0 }
  }
}

// Says whether the open rectangles cover all of this one between them.
pub fn is_within(rect: Rect, open: [Rect]) -> Bool {
  claim if result { lies_in(rect, open) }

  var rest: List<Rect> = [rect]
  for at, space in open {
    invariant every cell: Cell {
      if rect.has(cell) {
        times_covered(rest, cell) > 0 or times_covered(open[..at], cell) > 0
      }
    }

    rest = without(rest, space)
  }

  rest.is_empty()
}

pub fn overlap(a: Rect, b: Rect) -> Rect? {
  column = max(a.column, b.column)
  line = max(a.line, b.line)
  columns = min(a.right(), b.right()) - column
  lines = min(a.bottom(), b.bottom()) - line
  if columns > 0 and lines > 0 { Rect { column, line, columns, lines } } else { none }
}

pub fn without(open: [Rect], taken: Rect) -> List<Rect> {
  claim every cell: Cell {
    times_covered(result, cell) == if taken.has(cell) { 0 } else { times_covered(open, cell) }
  }

  var rest = List<Rect>()
  for rect in open { rest.append(around(rect, taken)) }

  rest
}

// Lists the parts of `rect` that are above `taken`, to either side of it and below it.
fn around(rect: Rect, taken: Rect) -> List<Rect> {
  claim every cell: Cell {
    times_covered(result, cell) == Int(rect.has(cell) and not taken.has(cell))
  }

  cut = overlap(rect, taken) else return [rect]
  sides: List<Rect> = [
    Rect { ..rect, lines: cut.line - rect.line },
    Rect { ..cut, column: rect.column, columns: cut.column - rect.column },
    Rect { ..cut, column: cut.right(), columns: rect.right() - cut.right() },
    Rect { ..rect, line: cut.bottom(), lines: rect.bottom() - cut.bottom() },
  ]
  sides.filter(side => side.columns > 0 and side.lines > 0)
}
