import ./edition { Page, Picture, Story }
import ./plan as planning

fn sheet_for(story: Story, leading: F64 = 10.0, scale: Scale = 40) -> Text {
  grid = Grid { columns: 4, lines: 60, column_width: 72.0, gutter: 0.0, leading }
  tonight = Edition { grid, pages: [Page { section: "News" }], stories: [story] }
  page_sheet(tonight, planning.lay_out(tonight), 1, scale)
}

// Returns the first value of this attribute, which is the <svg> element's.
fn attribute(svg: Str, name: Str) -> Text {
  copy (svg.cut_text(" {name}=\"").1 else panic("no {name}")).cut('"').0
}

test "a line measures its leading, at the scale that was asked for" {
  leading = each(9.5, 12.0)
  scale = each(25, 100)
  svg = sheet_for(Story { slug: "S", lines: 50 }, leading, scale)
  millimeters = attribute(svg, "height").trim_suffix("mm").to_float() else panic("a height")
  units = (attribute(svg, "viewBox").words().last() else "").to_float() else panic("a viewBox")
  points_per_line = millimeters / units * 10.0 * 72.0 / 25.4
  expect (points_per_line - leading * F64(scale) / 100.0).abs() < 0.001
}

test "the rulers reach the foot of the page" {
  // Sixty lines of 12 points are 10 inches, or 25.4 cm.
  svg = sheet_for(Story { slug: "S", lines: 50 }, leading: 12.0)
  expect svg.contains(">60<") and svg.contains(">25<") and not svg.contains(">26<")
}

test "the margin gives each writer the sum, and says if the picture is gone" {
  picture = Picture { columns: 9, lines: 9 }
  svg = sheet_for(Story { slug: "S", lines: 220, picture })
  expect svg.contains(">TRIM 8 LINES, NO PICTURE<")
  expect svg.contains(">220 written = 212 placed + 8 trimmed<")
}
