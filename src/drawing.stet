// Draws what's on one page, with the origin at the top left corner of its grid.
import markup
import unicode
import ./edition { Edition, Grid }
import ./pen { Area, Ink, Style }
import ./pile { PlacedAd }
import ./plan { Plan }
import ./rect { Rect }
import ./report
import ./run { Part, Run, jump_lines }

// A line of type is this many units deep on any grid, so labels are in proportion to the text.
pub const line_height = 10.0

// This is the only place where the grid is turned into the drawing's units.
pub fn area_of(grid: Grid, rect: Rect) -> Area {
  units_per_point = line_height / grid.leading
  pitch = (grid.column_width + grid.gutter) * units_per_point
  Area {
    x: F64(rect.column) * pitch,
    y: F64(rect.line) * line_height,
    width: F64(rect.columns) * pitch - grid.gutter * units_per_point,
    height: F64(rect.lines) * line_height,
  }
}

pub fn whole_page(grid: Grid) -> Area {
  area_of(grid, Rect { column: 0, line: 0, columns: grid.columns, lines: grid.lines })
}

pub fn draw_page(tonight: Edition, plan: Plan, number: Int) -> Html {
  grid = tonight.grid
  var shapes: List<Html> = [pen.rectangle(whole_page(grid).inset(-5.0, -5.0), :paper, :black)]
  shapes.push(draw_flag(tonight, number))
  for rect in plan.open[number - 1] {
    label = "OPEN {rect.columns} × {rect.lines}"
    style = Style { size: 12.0, ink: :open_edge, anchor: :middle }
    area = area_of(grid, rect)
    shapes.push(pen.rectangle(area.inset(0.0, 1.5), :open, :open_edge))
    shapes.push(pen.fitted_text(area.inset(4.0, 1.0), label, style))
  }

  for placed in plan.piles[number - 1].ads { shapes.push(draw_ad(grid, placed)) }
  for each in plan.parts_on(number) { shapes.push(draw_story(grid, each.run, each.part)) }
  Html.join(shapes)
}

fn draw_flag(tonight: Edition, number: Int) -> Html {
  page = tonight.pages[number - 1]
  if page.flag == 0 { return "" }
  area = whole_page(tonight.grid).band(0.0, F64(page.flag) * line_height)
  words = if number == 1 { tonight.title } else { page.section else tonight.title }
  style = Style { size: 0.6 * area.height, face: :headline, anchor: :middle }
  rule = area.bottom() - 3.0
  Html.join([
    pen.fitted_text(area.inset(10.0, 4.0), words, style),
    pen.line(area.x, rule, area.right(), rule, :black, 3.0),
  ])
}

// The box has exactly the booked size, so that it can be measured.
fn draw_ad(grid: Grid, placed: PlacedAd) -> Html {
  area = area_of(grid, placed.rect)
  inner = area.inset(6.0, 2.0)
  height = min(inner.height, 72.0)
  label = inner.band((inner.height - height) / 2.0, height)
  name_style = Style { size: 19.0, face: :bold, anchor: :middle }
  size_style = Style { size: 13.0, anchor: :middle }
  size = "AD {placed.rect.columns} × {placed.rect.lines}"
  Html.join([
    pen.rectangle(area, :ad, :ad_edge),
    pen.fitted_text(label.band(0.0, 0.65 * height), placed.booking.ad.name, name_style),
    pen.fitted_text(label.band(0.65 * height, 0.35 * height), size, size_style),
  ])
}

fn draw_story(grid: Grid, run: Run, part: Part) -> Html {
  var shapes: List<Html> = [draw_headline(grid, run, part), draw_rules(grid, part.block.rect)]
  if part.block.picture_rect() is some(rect) { shapes.push(draw_picture(grid, rect)) }
  shapes.push(draw_legs(grid, run, part))
  shapes.push(draw_tag(grid, run, part))
  Html.join(shapes)
}

// A rule runs above the block, and down the gutter on its left, to part it from its neighbors.
fn draw_rules(grid: Grid, rect: Rect) -> Html {
  area = area_of(grid, rect)
  top = area.y + 3.0
  above = pen.line(area.x, top, area.right(), top, :black)
  if rect.column == 0 { return above }
  x = (area_of(grid, Rect { ..rect, column: rect.column - 1, columns: 1 }).right() + area.x) / 2.0
  Html.join([above, pen.line(x, top, x, area.bottom(), :black)])
}

fn draw_headline(grid: Grid, run: Run, part: Part) -> Html {
  area = area_of(grid, part.block.headline_rect())
  inner = area.band(5.0, area.height - 6.0)
  if part.continued_from is some(page) {
    style = Style { size: 14.0, face: :bold, ink: :jump }
    pen.fitted_text(inner, "{run.story.slug} from page {page}", style)
  } else {
    style = Style { size: 0.7 * area.height, face: :headline }
    pen.fitted_text(inner, run.story.headline else run.story.slug, style)
  }
}

fn draw_picture(grid: Grid, rect: Rect) -> Html {
  area = area_of(grid, rect)
  height = min(area.height, 16.0)
  label = area.inset(area.width / 2.0, 0.0).band((area.height - height) / 2.0, height)
  style = Style { size: 12.0, ink: :gray, anchor: :middle }
  Html.join([
    pen.rectangle(area, :picture, :gray),
    pen.line(area.x, area.y, area.right(), area.bottom(), :gray, 0.5),
    pen.line(area.x, area.bottom(), area.right(), area.y, :gray, 0.5),
    pen.rectangle(label.inset(1.0, 0.5), :picture),
    pen.fitted_text(label, "PIC {rect.columns} × {rect.lines}", style),
  ])
}

// Each line of the text is a gray bar, and each line to add is a green one. The block ends with its
// jump line, or with a red rule if the story is cut off there.
fn draw_legs(grid: Grid, run: Run, part: Part) -> Html {
  var shapes = List<Html>()
  for leg in run.filled_legs(part) {
    shapes.push(draw_lines(grid, leg.text, :type_gray))
    shapes.push(draw_lines(grid, leg.to_add, :add_gray))
  }

  last = part.block.legs().last() else panic("a block has room for text")
  end = area_of(grid, Rect { ..last, line: last.bottom() - jump_lines, lines: jump_lines })
  if part.continued_on is some(page) {
    style = Style { size: 9.0, face: :bold, ink: :jump, anchor: :end }
    shapes.push(pen.fitted_text(end, "Continued on page {page}", style))
  } else if run.trimmed > 0 {
    shapes.push(pen.line(end.x, end.bottom() - 1.0, end.right(), end.bottom() - 1.0, :trim, 3.0))
  }

  Html.join(shapes)
}

fn draw_lines(grid: Grid, rect: Rect, ink: Ink) -> Html {
  if rect.lines == 0 { "" } else { pen.bars(area_of(grid, rect), line_height, ink) }
}

pub fn instruction_ink(run: Run) -> Ink {
  if run.trimmed > 0 { :trim } else if run.added > 0 { :add } else { :gray }
}

// The tag sits at the top of the first leg, and stays clear of the leg's last line.
fn draw_tag(grid: Grid, run: Run, part: Part) -> Html {
  leg = area_of(grid, part.block.legs()[0])
  tag = leg.band(1.0, min(leg.height - line_height - 1.0, 38.0))
  inner = tag.inset(4.0, 1.5)
  half = inner.height / 2.0
  ink = instruction_ink(run)
  name_style = Style { size: 12.0, anchor: :middle }
  order_style = Style { size: 13.0, face: :bold, ink, anchor: :middle }
  Html.join([
    pen.rectangle(tag, :paper, ink),
    pen.fitted_text(inner.band(0.0, half), run.story.slug, name_style),
    pen.fitted_text(inner.band(half, half), unicode.upper(report.instruction(run)), order_style),
  ])
}
