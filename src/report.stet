// The desk's report, as plain text. It numbers pages, columns and lines from 1, as the dummies do.
import unicode
import ./changes { Change }
import ./edition { Edition }
import ./plan { Plan }
import ./plan_file { Kept }
import ./run { Run }

pub fn desk_report(tonight: Edition, plan: Plan) -> Text {
  grid = tonight.grid
  heading = "{tonight.title}: {tonight.pages.size.with_noun("page", "pages")} of "
    + "{grid.columns.with_noun("column", "columns")} by {grid.lines.with_noun("line", "lines")}\n"
  heading
    + section("ADVERTISEMENTS", ["ad", "size", "page", "columns", "lines"], placed_rows(plan))
    + section("UNPLACED ADVERTISEMENTS", ["ad", "size", "why"], unplaced_rows(plan))
    + section(
      "STORIES",
      ["story", "length", "placed", "trimmed", "pages", "to the writer"],
      story_rows(tonight, plan),
    )
    + section("OPEN SPACE", ["page", "size", "columns", "lines"], open_rows(plan))
}

pub fn revision_report(tonight: Edition, plan: Plan, kept: Kept) -> Text {
  rows = change_rows("ad", changes.to_ads(tonight, plan, kept))
    + change_rows("story", changes.to_stories(plan, kept))
  pages = changes.pages_to_make_up(plan, kept).map(number => "{number}")
  listed = if pages.is_empty() { "none" } else { pages.join(", ") }
  desk_report(tonight, plan)
    + section("CHANGES", ["kind", "name", "was", "now"], rows)
    + "\nPages to make up again: {listed}\n"
}

// The dummies use the same words.
pub fn instruction(run: Run) -> Text {
  if run.is_held() { return "held" }
  if run.trimmed > 0 { return "trim {run.trimmed.with_noun("line", "lines")}" }
  if run.added > 0 { "add {run.added.with_noun("line", "lines")}" } else { "fits" }
}

// A section that has no rows is left out.
fn section(title: Str, headings: List<Text>, rows: List<List<Text>>) -> Text {
  if rows.is_empty() { return "" }
  var all_rows: List<List<Text>> = [headings]
  all_rows.append(rows)
  "\n{title}\n" + unicode.format_table(all_rows, [])
}

fn placed_rows(plan: Plan) -> List<List<Text>> {
  var rows = List<List<Text>>()
  for index, pile in plan.piles {
    for placed in pile.ads {
      rect = placed.rect
      rows.push([
        placed.booking.ad.name,
        "{rect.columns} x {rect.lines}",
        "{index + 1}",
        span(rect.column, rect.columns),
        span(rect.line, rect.lines),
      ])
    }
  }

  rows
}

fn unplaced_rows(plan: Plan) -> List<List<Text>> {
  var rows = List<List<Text>>()
  for each in plan.unplaced {
    rows.push([each.ad.name, "{each.ad.columns} x {each.ad.lines}", each.obstacle.explanation])
  }

  rows
}

fn story_rows(tonight: Edition, plan: Plan) -> List<List<Text>> {
  var rows = List<List<Text>>()
  for run in plan.runs {
    rows.push([
      run.story.slug,
      "{run.story.lines}",
      "{run.placed()}",
      "{run.trimmed}",
      route(run.parts.map(part => part.page)),
      instruction(run) + remark(tonight, run) + section_hint(tonight, run),
    ])
  }

  rows
}

fn route(pages: [Int]) -> Text {
  if pages.is_empty() { "-" } else { pages.map(number => "{number}").join(" > ") }
}

fn remark(tonight: Edition, run: Run) -> Str {
  if run.has_dropped_picture() { return ", and its picture is dropped" }
  if not run.is_held() { return "" }
  has_page = tonight.page_indexes().any(page => tonight.may_start(run.story, page))
  if has_page { ": no room was found" } else { ": the edition has no such page or section" }
}

// Only a story that was promised a page can start outside its section.
fn section_hint(tonight: Edition, run: Run) -> Str {
  if run.is_held() or run.trimmed == 0 { return "" }
  has_section = tonight.page_indexes().any(page => tonight.is_in_section(run.story, page))
  if has_section { "" } else { " (no page has its section)" }
}

fn open_rows(plan: Plan) -> List<List<Text>> {
  var rows = List<List<Text>>()
  for index, spaces in plan.open {
    for rect in spaces {
      rows.push([
        "{index + 1}",
        "{rect.columns} x {rect.lines}",
        span(rect.column, rect.columns),
        span(rect.line, rect.lines),
      ])
    }
  }

  rows
}

fn change_rows(kind: Str, changed: [Change]) -> List<List<Text>> {
  var rows = List<List<Text>>()
  for each in changed {
    rows.push([kind, each.name, route(each.was), route(each.now)])
  }

  rows
}

fn span(start: Int, count: Int) -> Text {
  if count == 1 { "{start + 1}" } else { "{start + 1}-{start + count}" }
}
