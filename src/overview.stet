// The whole edition on one sheet, with the pages in spreads as a reader will open them.
import markup
import ./drawing
import ./edition { Edition }
import ./pen { Area, Style }
import ./plan { Plan }
import ./sheet { Scale }

const spreads_in_row = 3
const margin = 90.0
const fold = 24.0
const caption_height = 70.0
const heading_height = 170.0
const listing_height = 56.0
const smallest_width = 2400.0
const reduction = 4.0  // The pages are this many times smaller than on their own sheets.

pub fn overview_sheet(tonight: Edition, plan: Plan, scale: Scale) -> Text {
  page = drawing.whole_page(tonight.grid)
  spread_width = 2.0 * page.width + fold + margin
  row_height = caption_height + page.height + margin / 2.0
  spreads = tonight.pages.size / 2 + 1
  width = max(margin + F64(min(spreads, spreads_in_row)) * spread_width, smallest_width)

  heading = Area { x: margin, y: 50.0, width: width - 2.0 * margin, height: 100.0 }
  var shapes: List<Html> = [
    pen.fitted_text(heading, tonight.title, Style { size: 84.0, face: :headline }),
  ]

  // Page 1 is alone on the right of the first spread.
  for number in 1..=tonight.pages.size {
    spread = number / 2
    x = margin + F64(spread % spreads_in_row) * spread_width + F64(number % 2) * (page.width + fold)
    y = heading_height + F64(spread / spreads_in_row) * row_height + caption_height
    caption = pen.fitted_text(
      page.band(-caption_height, caption_height - 12.0),
      sheet.page_caption(tonight, number),
      Style { size: 42.0, face: :bold },
    )
    shapes.push(pen.moved(x, y, Html.join([caption, drawing.draw_page(tonight, plan, number)])))
  }

  var bottom = heading_height + F64(spreads.ceil_div(spreads_in_row)) * row_height
  for words in left_out(plan) {
    row = Area { ..heading, y: bottom, height: listing_height }
    shapes.push(pen.fitted_text(row, words, Style { size: 40.0, ink: :trim }))
    bottom += listing_height
  }

  unit_mm = sheet.mm_per_unit(tonight.grid, scale) / reduction
  pen.document(tonight.title, width, bottom + margin / 2.0, unit_mm, Html.join(shapes))
}

fn left_out(plan: Plan) -> List<Text> {
  ads = plan.unplaced.map(each => {
    "Unplaced: {each.ad.name}, {each.ad.columns} × {each.ad.lines}, as {each.obstacle.explanation}"
  })

  held = plan.runs.filter(run => run.is_held())
  ads + held.map(run => "Held: {run.story.slug}, {run.story.lines.with_noun("line", "lines")}")
}
