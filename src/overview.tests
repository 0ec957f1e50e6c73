import ./edition { Ad, Grid, Page, Story }
import ./plan as planning

fn overview_of(page_count: Size) -> Text {
  tonight = Edition {
    grid: Grid { columns: 2, lines: 40, column_width: 100.0, gutter: 0.0 },
    pages: List.filled(page_count, Page {}),
    ads: [Ad { name: "Acme", columns: 3, lines: 9 }],
    stories: [Story { slug: "CUP", lines: 30, section: "Sport" }],
  }

  overview_sheet(tonight, planning.lay_out(tonight), 40)
}

test "even pages face the odd pages that follow them, three spreads to a row" {
  origins = overview_of(6).split_text("translate(").list()[1..].map(rest => copy rest.cut(')').0)
  expect origins == ["314 240", "604 240", "828 240", "1118 240", "1342 240", "90 755"]
}

test "what was left out is listed" {
  svg = overview_of(1)
  expect svg.contains(">Unplaced: Acme, 3 × 9, as it") and svg.contains(">Held: CUP, 30 lines<")
}
