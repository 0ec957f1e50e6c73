// A rectangle on the grid. Columns count from the left and lines from the top, both from 0.
pub data Rect { column: Int, line: Int, columns: Int, lines: Int }

pub fn Rect.right(self) -> Int { @column + @columns }
pub fn Rect.bottom(self) -> Int { @line + @lines }
pub fn Rect.area(self) -> Int { @columns * @lines }

// One line of one column. Claims say that space is shared out exactly by counting what's on each.
pub data Cell { column: Int, line: Int }

pub spec fn Rect.has(self, cell: Cell) -> Bool {
  @column <= cell.column < @column + @columns and @line <= cell.line < @line + @lines
}

pub spec fn Rect.has_at_top(self, inner: Rect) -> Bool {
  @column <= inner.column < inner.column + inner.columns <= @column + @columns
    and inner.line == @line
    and 0 < inner.lines <= @lines
}

pub spec fn are_apart(a: Rect, b: Rect) -> Bool {
  a.column + a.columns <= b.column
    or b.column + b.columns <= a.column
    or a.line + a.lines <= b.line
    or b.line + b.lines <= a.line
}

pub spec fn times_covered(rects: [Rect], cell: Cell) -> Int { rects.count(rect => rect.has(cell)) }
