fn area_of(width: F64, height: F64) -> Area { Area { x: 0.0, y: 0.0, width, height } }

test "words that fit keep their size" {
  expect fit(area_of(200.0, 30.0), "Mill Lane shut", Style { size: 12.0 })
    == (12.0, ["Mill Lane shut"])
}

test "words wrap before they shrink, and are never cut" {
  style = Style { size: 12.0 }
  expect fit(area_of(70.0, 30.0), "Mill Lane shut", style) == (12.0, ["Mill Lane", "shut"])

  (size, rows) = fit(area_of(70.0, 14.0), "Mill Lane shut", style)
  expect size < 12.0 and rows == ["Mill Lane shut"]
  expect fit(area_of(each(0.01, 30.0), 10.0), "TRIM 128 LINES", style).1.join(" ")
    == "TRIM 128 LINES"
}

test "a name can't break out of the drawing" {
  file = document("</title>", 10.0, 10.0, 1.0, text(0.0, 0.0, "A & B <c>", Style { size: 9.0 }))
  expect file.contains("<title>&lt;/title&gt;</title>") and file.contains(">A &amp; B &lt;c&gt;<")
}

test "a document has its size in millimeters" {
  expect document("T", 200.0, 100.0, 0.125, "")
    .contains(`width="25mm" height="12.5mm" viewBox="0 0 200 100"`)
}
