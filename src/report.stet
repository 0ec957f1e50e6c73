// The desk's report, as plain text. It numbers pages, columns and lines from 1, as the dummies do.
import unicode
import ./advertising { AdPlan }
import ./edition { Edition }

pub fn desk_report(tonight: Edition, ads: AdPlan) -> Text {
  grid = tonight.grid
  heading = "{tonight.title}: {tonight.pages.size.with_noun("page", "pages")} of "
    + "{grid.columns.with_noun("column", "columns")} by {grid.lines.with_noun("line", "lines")}\n"
  heading
    + section("ADVERTISEMENTS", ["ad", "size", "page", "columns", "lines"], placed_rows(ads))
    + section("UNPLACED ADVERTISEMENTS", ["ad", "size", "why"], unplaced_rows(ads))
}

// A section that has no rows is left out.
fn section(title: Str, headings: List<Text>, rows: List<List<Text>>) -> Text {
  if rows.is_empty() { return "" }
  var all_rows: List<List<Text>> = [headings]
  all_rows.append(rows)
  "\n{title}\n" + unicode.format_table(all_rows, [])
}

fn placed_rows(ads: AdPlan) -> List<List<Text>> {
  var rows = List<List<Text>>()
  for index, pile in ads.piles {
    for placed in pile.ads {
      rect = placed.rect
      rows.push([
        placed.booking.ad.name,
        "{rect.columns} x {rect.lines}",
        "{index + 1}",
        span(rect.column, rect.columns),
        span(rect.line, rect.lines),
      ])
    }
  }

  rows
}

fn unplaced_rows(ads: AdPlan) -> List<List<Text>> {
  var rows = List<List<Text>>()
  for each in ads.unplaced {
    rows.push([each.ad.name, "{each.ad.columns} x {each.ad.lines}", each.obstacle.explanation])
  }

  rows
}

fn span(start: Int, count: Int) -> Text {
  if count == 1 { "{start + 1}" } else { "{start + 1}-{start + count}" }
}
