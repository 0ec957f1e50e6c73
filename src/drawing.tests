import ./edition { Ad, Page, Story }
import ./plan as planning

// On this grid, a column is 100 units wide, and a gutter is 20.
const grid = Grid { columns: 4, lines: 60, column_width: 120.0, gutter: 24.0, leading: 12.0 }

fn drawn(tonight: Edition, number: Int) -> Text {
  draw_page(tonight, planning.lay_out(tonight), number).xml()
}

test "an ad is drawn where it lies, at its booked size" {
  ads = [Ad { name: "Acme", columns: 2, lines: 25 }]
  expect drawn(Edition { grid, pages: [Page {}], ads }, 1)
    .contains(`<rect x="240" y="350" width="220" height="250" fill="#fbe9b7"`)
}

test "both ends of a jump name the other's page" {
  pages = [Page {}, Page { flag: 60 }, Page {}]
  tonight = Edition { grid, pages, stories: [Story { slug: "LONG", lines: 300 }] }
  expect drawn(tonight, 1).contains(">Continued on page 3<")
  expect not drawn(tonight, 2).contains("LONG")
  expect drawn(tonight, 3).contains(">LONG from page 1<")
  expect not drawn(tonight, 3).contains("Continued on")
}

// Counts the lines that are drawn as bars of this ink.
fn bars_in(svg: Str, ink: Ink) -> Int {
  svg.lines().filter(line => line.contains("dasharray") and line.contains(ink.color)).sum(line => {
    values = line.split('"').list()
    (values[7].to_int() else panic("y2")) / 10 - (values[3].to_int() else panic("y1")) / 10
  })
}

type Length = Int where 1 <= it <= 600

test "the bars and the tag agree with the story's account" (lines: Length) {
  stories = [Story { slug: "S", lines, priority: 1 }]
  tonight = Edition { grid, pages: [Page {}, Page {}], stories }
  run = planning.lay_out(tonight).runs[0]
  svg = drawn(tonight, 1) + drawn(tonight, 2)
  expect bars_in(svg, :type_gray) == lines - run.trimmed
  expect bars_in(svg, :add_gray) == run.added
  expect svg.contains(">TRIM {run.trimmed} LINE") == (run.trimmed > 0)
  expect svg.contains(">ADD {run.added} LINE") == (run.added > 0)
}
