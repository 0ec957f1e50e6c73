// The rectangle that a story has on one page. The headline runs across its top, the picture hangs
// below that at the right, and the text fills the rest in legs that are one column wide.
import ./edition { Picture }
import ./rect { Cell, Rect }

pub data Block { rect: Rect, headline_lines: Int, picture: Picture? }

// The headline and the picture lie inside the block.
pub spec fn Block.is_sound(self) -> Bool {
  body = @rect.lines - @headline_lines
  if @picture is some(size) and (size.columns > @rect.columns or size.lines > body) { return false }
  @rect.columns >= 1 and @headline_lines >= 0 and body >= 1
}

// This is how many lines the legs hold, counting a "Continued on" line if there is one.
pub fn Block.room(self) -> Int {
  @rect.columns * (@rect.lines - @headline_lines) - picture_area(@picture)
}

pub fn picture_area(picture: Picture?) -> Int {
  if picture is some(size) { size.columns * size.lines } else { 0 }
}

pub fn Block.headline_rect(self) -> Rect { Rect { ..@rect, lines: @headline_lines } }

pub fn Block.picture_rect(self) -> Rect? {
  size = try @picture
  Rect {
    column: @rect.right() - size.columns,
    line: @rect.line + @headline_lines,
    columns: size.columns,
    lines: size.lines,
  }
}

// Lists the legs in reading order. A column that the picture fills has none.
pub fn Block.legs(self) -> List<Rect> {
  claim if @is_sound() { result.sum(leg => leg.lines) == @room() }
  claim every leg in result { leg.columns == 1 and leg.lines >= 1 }

  // The headline, the picture and the legs cover the block exactly once.
  claim if @is_sound() {
    every cell: Cell {
      Int(@headline_rect().has(cell))
          + Int(@picture_rect() is some(picture) and picture.has(cell))
          + result.count(leg => leg.has(cell))
        == Int(@rect.has(cell))
    }
  }

  spec body = @rect.lines - @headline_lines
  spec picture_column = @rect.column + @rect.columns - (@picture?.columns else 0)
  spec picture_lines = @picture?.lines else 0
  var legs = List<Rect>()
  for column in @rect.column..@rect.right() {
    invariant if @is_sound() {
      legs.sum(leg => leg.lines)
        == (column - @rect.column) * body - max(column - picture_column, 0) * picture_lines
    }

    invariant every cell: Cell {
      legs.count(leg => leg.has(cell)) == Int(
        @rect.column <= cell.column < column
          and @rect.line
              + @headline_lines
              + (if cell.column >= picture_column { picture_lines } else { 0 })
            <= cell.line
            < @rect.line + @rect.lines
      )
    }

    var line = @rect.line + @headline_lines
    if @picture_rect() is some(picture) and column >= picture.column { line = picture.bottom() }
    if line < @rect.bottom() {
      legs.push(Rect { column, line, columns: 1, lines: @rect.bottom() - line })
    }
  }

  legs
}

test "the legs wrap around the picture, and hold the block's room" {
  rect = Rect { column: 1, line: 10, columns: 3, lines: 30 }
  block = Block { rect, headline_lines: 4, picture: Picture { columns: 2, lines: each(20, 26) } }
  expect block.legs()[0] == Rect { column: 1, line: 14, columns: 1, lines: 26 }
  expect block.legs().map(leg => leg.lines)
    == if block.room() == 38 { [26, 6, 6][..] } else { [26][..] }
  expect block.legs().sum(leg => leg.lines) == block.room()
}
