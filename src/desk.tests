// Helpers for tests that write out an edition or a kept plan by hand, and read where things went.
import ./block { Block }
import ./board { Board }
import ./edition { Columns, Depth, Edition, Grid, Page, Story }
import ./house_style { headline_depth }
import ./plan { Plan }
import ./plan_file { Kept }
import ./rect { Rect }

// Each page is 60 lines deep, and has no flag.
pub fn paper(columns: Columns, pages: Size) -> Edition {
  Edition { grid: Grid { columns, lines: 60 }, pages: List.filled(pages, Page {}) }
}

// Each page is one column of 60 lines, less its flag.
pub fn narrow(flags: [Depth], stories: List<Story>) -> Edition {
  Edition { ..paper(1, 1), pages: flags.map(flag => Page { flag }), stories }
}

fn bounds(span: Str) -> (Int, Int) {
  (first, last) = span.cut('-')
  start = first.to_int() else panic("a number")
  (start - 1, ((last else first).to_int() else panic("a number")) - start + 1)
}

// Each place is like "FLOOD 2 1-2 26-40": a name, a page, columns and lines, as in the report. A
// story's first block has no lead's headline.
pub fn kept_with(earlier: Edition, places: [Text], has_pictures: Bool = true) -> Kept {
  var board = Board(earlier)
  for place in places {
    [name, number, across, down] = place.words().list() else panic("a place has four words")
    page = (number.to_int() else panic("a number")) - 1
    ((column, columns), (line, lines)) = (bounds(across), bounds(down))
    rect = Rect { column, line, columns, lines }
    if earlier.stories.find_where(story => story.slug == name) is some(index) {
      (story, is_start) = (earlier.stories[index], board.runs[index].is_held())
      headline_lines = if is_start { headline_depth(story) } else { 3 }
      picture = if is_start and has_pictures { story.picture } else { none }
      expect board.put_block(index, page, Block { rect, headline_lines, picture })
    } else {
      expect board.put_ad(name, page, rect)
    }
  }

  Kept { edition: earlier, plan: board.plan() }
}

fn span(start: Int, count: Int) -> Text {
  if count == 1 { "{start + 1}" } else { "{start + 1}-{start + count}" }
}

fn place_of(name: Str, number: Int, rect: Rect) -> Text {
  "{name} {number} {span(rect.column, rect.columns)} {span(rect.line, rect.lines)}"
}

// Lists the ads by page, and then the stories in the edition's order, as `kept_with` takes them.
pub fn places(plan: Plan) -> List<Text> {
  var found = List<Text>()
  for page, pile in plan.piles {
    found.append(pile.ads.map(placed => place_of(placed.booking.ad.name, page + 1, placed.rect)))
  }

  for run in plan.runs {
    found.append(run.parts.map(part => place_of(run.story.slug, part.page, part.block.rect)))
  }

  found
}
