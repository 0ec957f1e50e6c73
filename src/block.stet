// The rectangle that a story has on one page. The headline runs across its top, the picture hangs
// below that at the right, and the text fills the rest in legs that are one column wide.
import ./edition { Picture }
import ./rect { Rect }

pub data Block { rect: Rect, headline_lines: Int, picture: Picture? }

// This is how many lines the legs hold, counting a "Continued on" line if there is one.
pub fn Block.room(self) -> Int {
  @rect.columns * (@rect.lines - @headline_lines) - picture_area(@picture)
}

pub fn picture_area(picture: Picture?) -> Int {
  if picture is some(size) { size.columns * size.lines } else { 0 }
}

pub fn Block.headline_rect(self) -> Rect { Rect { ..@rect, lines: @headline_lines } }

pub fn Block.picture_rect(self) -> Rect? {
  size = try @picture
  Rect {
    column: @rect.right() - size.columns,
    line: @rect.line + @headline_lines,
    columns: size.columns,
    lines: size.lines,
  }
}

// Lists the legs in reading order. A column that the picture fills has none.
pub fn Block.legs(self) -> List<Rect> {
  var legs = List<Rect>()
  for column in @rect.column..@rect.right() {
    var line = @rect.line + @headline_lines
    if @picture_rect() is some(picture) and column >= picture.column { line = picture.bottom() }
    if line < @rect.bottom() {
      legs.push(Rect { column, line, columns: 1, lines: @rect.bottom() - line })
    }
  }

  legs
}

test "the legs wrap around the picture, and hold the block's room" {
  rect = Rect { column: 1, line: 10, columns: 3, lines: 30 }
  block = Block { rect, headline_lines: 4, picture: Picture { columns: 2, lines: each(20, 26) } }
  expect block.legs()[0] == Rect { column: 1, line: 14, columns: 1, lines: 26 }
  expect block.legs().map(leg => leg.lines)
    == if block.room() == 38 { [26, 6, 6][..] } else { [26][..] }
  expect block.legs().sum(leg => leg.lines) == block.room()
}
