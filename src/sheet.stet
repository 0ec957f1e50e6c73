// The dummy that's handed round: one page, with rulers, and a margin of notes to its writers.
import markup
import unicode
import ./drawing { area_of, line_height, whole_page }
import ./edition { Edition, Grid, side_of }
import ./pen { Area, Style }
import ./plan { Plan, StoryPart }
import ./rect { Rect }
import ./report

// This is the drawing's size, as a percentage of the printed page's.
pub type Scale = Int where 1 <= it <= 1_000_000

const margin = 60.0
const top_margin = 110.0
const notes_width = 250.0
const note_height = 84.0
const mm_per_point = 25.4 / 72.0

// This is the length of one of the drawing's units. At a scale of 100, it's as on the printed page.
pub fn mm_per_unit(grid: Grid, scale: Scale) -> F64 {
  grid.leading / line_height * mm_per_point * F64(scale) / 100.0
}

pub fn page_caption(tonight: Edition, number: Int) -> Text {
  if tonight.pages[number - 1].section is some(name) {
    "Page {number} · {name}"
  } else {
    "Page {number}"
  }
}

pub fn page_sheet(tonight: Edition, plan: Plan, number: Int, scale: Scale) -> Text {
  grid = tonight.grid
  page = whole_page(grid)
  parts = plan.parts_on(number)
  notes_x = page.width + margin + 10.0
  width = margin + notes_x + notes_width + 30.0
  height = top_margin + max(page.height, 30.0 + F64(parts.size) * note_height) + 40.0

  caption = page_caption(tonight, number)
  details =
    "{tonight.title} · {side_of(number).label} page · {grid.columns} × {grid.lines} lines of "
      + "{pen.number(grid.leading)} pt · scale {scale}%"
  heading = Area { x: 0.0, y: -95.0, width: notes_x + notes_width, height: 32.0 }
  shapes = Html.join([
    pen.fitted_text(heading, caption, Style { size: 28.0, face: :bold }),
    pen.fitted_text(heading.band(34.0, 20.0), details, Style { size: 15.0, ink: :gray }),
    drawing.draw_page(tonight, plan, number),
    column_ruler(grid),
    line_ruler(grid),
    centimeter_ruler(grid),
    pen.moved(notes_x, 0.0, notes(parts)),
  ])

  unit_mm = mm_per_unit(grid, scale)
  pen.document(caption, width, height, unit_mm, pen.moved(margin, top_margin, shapes))
}

fn column_ruler(grid: Grid) -> Html {
  style = Style { size: 13.0, ink: :gray, anchor: :middle }
  Html.join(List.filled_by(grid.columns, column => {
    area = area_of(grid, Rect { column, line: 0, columns: 1, lines: 1 })
    Html.join([
      pen.line(area.x, -12.0, area.right(), -12.0, :guide, 3.0),
      pen.text(area.center_x(), -19.0, "{column + 1}", style),
    ])
  }))
}

// There's a tick at the foot of every line, and a number at every tenth.
fn line_ruler(grid: Grid) -> Html {
  style = Style { size: 12.0, ink: :gray, anchor: :end }
  var shapes: List<Html> = [pen.text(-12.0, -19.0, "lines", style)]
  for (every_lines, length) in [(1.0, 5.0), (5.0, 10.0), (10.0, 14.0)] {
    strip = Area { ..whole_page(grid), x: -5.0 - length, width: length }
    shapes.push(pen.ticks(strip, every_lines * line_height, :gray))
  }

  for line in 0..=grid.lines by 10 {
    shapes.push(pen.text(-23.0, F64(line) * line_height + 4.0, "{line}", style))
  }

  Html.join(shapes)
}

// This one measures the printed page. Its steps grow tenfold until there's room for their numbers.
fn centimeter_ruler(grid: Grid) -> Html {
  page = whole_page(grid)
  centimeter = 10.0 / mm_per_unit(grid, 100)
  var step = 1, at = 0
  while F64(step) * centimeter < 14.0 { step *= 10 }

  x = page.right() + 5.0
  style = Style { size: 12.0, ink: :gray }
  var shapes: List<Html> = [pen.text(x + 7.0, -19.0, "cm", style)]
  while F64(at) * centimeter <= page.height {
    y = F64(at) * centimeter
    shapes.push(pen.line(x, y, x + 8.0, y, :gray, 0.7))
    shapes.push(pen.text(x + 12.0, y + 4.0, "{at}", style))
    at += step
  }

  Html.join(shapes)
}

fn notes(parts: [StoryPart]) -> Html {
  if parts.is_empty() { return "" }
  var shapes: List<Html> = [
    pen.text(0.0, 10.0, "TO THE WRITERS", Style { size: 15.0, face: :bold }),
  ]
  for index, each in parts {
    shapes.push(pen.moved(0.0, 24.0 + F64(index) * note_height, note(each)))
  }

  Html.join(shapes)
}

fn note(each: StoryPart) -> Html {
  run = each.run
  order = unicode.upper(report.instruction(run))
    + if run.has_dropped_picture() { ", NO PICTURE" } else { "" }
  account = "{run.story.lines} written = {run.placed()} placed + {run.trimmed} trimmed"
  from = if each.part.continued_from is some(page) { ", from page {page}" } else { "" }
  to = if each.part.continued_on is some(page) { ", to page {page}" } else { "" }

  row = Area { x: 0.0, y: 5.0, width: notes_width, height: 18.0 }
  order_style = Style { size: 15.0, face: :bold, ink: drawing.instruction_ink(run) }
  Html.join([
    pen.line(0.0, 0.0, notes_width, 0.0, :type_gray),
    pen.fitted_text(row, run.story.slug, Style { size: 15.0, face: :bold }),
    pen.fitted_text(row.band(19.0, 18.0), order, order_style),
    pen.fitted_text(row.band(39.0, 15.0), account, Style { size: 11.0 }),
    pen.fitted_text(row.band(55.0, 15.0), "{each.part.lines} here{from}{to}", Style { size: 11.0 }),
  ])
}
