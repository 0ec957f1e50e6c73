// The few SVG shapes that dummies are drawn with.
import markup
import unicode

pub data Area { x: F64, y: F64, width: F64, height: F64 }

pub fn Area.right(self) -> F64 { @x + @width }
pub fn Area.bottom(self) -> F64 { @y + @height }
pub fn Area.center_x(self) -> F64 { @x + @width / 2.0 }

pub fn Area.inset(self, across: F64, down: F64) -> Area {
  width = max(@width - 2.0 * across, @width / 2.0)
  height = max(@height - 2.0 * down, @height / 2.0)
  Area { x: @x + (@width - width) / 2.0, y: @y + (@height - height) / 2.0, width, height }
}

// Returns a band across the area, which starts `down` below its top.
pub fn Area.band(self, down: F64, height: F64) -> Area { Area { ..self, y: @y + down, height } }

pub table Ink | color: Str {
  clear       | "none"
  paper       | "#ffffff"
  black       | "#1c1c1c"
  gray        | "#6b6b6b"
  type_gray   | "#cfcfcf"
  picture     | "#e3eaf0"
  guide       | "#9cc7e0"
  ad          | "#fbe9b7"
  ad_edge     | "#9a7413"
  open        | "#f1ecf8"
  open_edge   | "#7d62a8"
  trim        | "#c62828"
  add         | "#1b7f3b"
  add_gray    | "#8fd3a4"
  jump        | "#1558b0"
}

// `em` is a cautious guess at a letter's width, since the reader's fonts aren't known.
pub table Face | family: Str                       | weight: Str | em: F64 {
  plain        | "Helvetica, Arial, sans-serif"    | "normal"    | 0.58
  bold         | "Helvetica, Arial, sans-serif"    | "bold"      | 0.68
  headline     | "'Times New Roman', Times, serif" | "bold"      | 0.52
}

pub type Anchor = start | middle | end

pub data Style { size: F64, face: Face = :plain, ink: Ink = :black, anchor: Anchor = :start }

const line_spacing = 1.1

pub fn number(value: F64) -> Text { value.to_fixed(2).without_trailing_zeros() }

pub fn rectangle(area: Area, fill: Ink, edge: Ink = :clear) -> Html {
  """
    <rect x="{number(area.x)}" y="{number(area.y)}" width="{number(area.width)}" height="{number(area.height)}" fill="{fill.color}" stroke="{edge.color}"/>

    """
}

pub fn line(x1: F64, y1: F64, x2: F64, y2: F64, ink: Ink, width: F64 = 1.0) -> Html {
  """
    <line x1="{number(x1)}" y1="{number(y1)}" x2="{number(x2)}" y2="{number(y2)}" stroke="{ink.color}" stroke-width="{number(width)}"/>

    """
}

// Fills the area with a bar for each line of type. It's one dashed stroke, however deep it is.
pub fn bars(area: Area, pitch: F64, ink: Ink) -> Html {
  x = number(area.center_x())
  dashes = "{number(pitch * 0.4)} {number(pitch * 0.6)}"
  """
    <line x1="{x}" y1="{number(area.y + pitch * 0.3)}" x2="{x}" y2="{number(area.bottom())}" stroke="{ink.color}" stroke-width="{number(area.width)}" stroke-dasharray="{dashes}"/>

    """
}

// Draws the ticks of a ruler across the area, at its top and then every `pitch`.
pub fn ticks(area: Area, pitch: F64, ink: Ink) -> Html {
  x = number(area.center_x())
  dashes = "0.7 {number(pitch - 0.7)}"
  """
    <line x1="{x}" y1="{number(area.y - 0.35)}" x2="{x}" y2="{number(area.bottom() + 0.35)}" stroke="{ink.color}" stroke-width="{number(area.width)}" stroke-dasharray="{dashes}"/>

    """
}

// `y` is the baseline.
pub fn text(x: F64, y: F64, words: Str, style: Style) -> Html {
  """
    <text x="{number(x)}" y="{number(y)}" font-size="{number(style.size)}" font-family="{style.face.family}" font-weight="{style.face.weight}" fill="{style.ink.color}" text-anchor="{style.anchor.name}">{words}</text>

    """
}

// Sets the words inside the area, as large as they'll go up to the style's size. They're never
// cut short, since "TRIM 12" without its last digit would be a wrong instruction.
pub fn fitted_text(area: Area, words: Str, style: Style) -> Html {
  (size, rows) = fit(area, words, style)
  x = match style.anchor {
    :start => area.x
    :middle => area.center_x()
    :end => area.right()
  }

  top = area.y + (area.height - F64(rows.size) * size * line_spacing) / 2.0
  Html.join(List.filled_by(rows.size, index => {
    text(x, top + (F64(index) * line_spacing + 0.87) * size, rows[index], Style { ..style, size })
  }))
}

fn fit(area: Area, words: Str, style: Style) -> (F64, List<Text>) {
  var size = min(style.size, area.height / line_spacing)
  loop {
    letters = (area.width / (size * style.face.em)).to_int_clamped(0, words.size * 2)
    rows = wrap(words, letters)
    is_inside = F64(rows.size - 1) * size * line_spacing <= area.height - size
      and rows.all(row => unicode.display_width(row) <= letters)
    if is_inside { return (size, rows) }
    size *= 0.95
  }
}

// A word that's longer than a row gets a row to itself.
fn wrap(words: Str, letters: Int) -> List<Text> {
  var rows = List<Text>(), row = ""
  for word in words.words() {
    if not row.is_empty() and unicode.display_width("{row} {word}") > letters {
      rows.push(replace(edit row, ""))
    }

    row.add(if row.is_empty() { word } else { " {word}" })
  }

  rows.push(row)
  rows
}

// Draws `shapes` with their origin at this point.
pub fn moved(x: F64, y: F64, shapes: Html) -> Html {
  transform = "translate({number(x)} {number(y)})"
  "<g transform=\"{transform}\">\n{shapes}</g>\n"
}

// Says whether these are the first bytes of a file that `document` made.
pub fn is_document(start: [u8]) -> Bool {
  start.starts_with(`<svg xmlns="http://www.w3.org/2000/svg" class="page-dummy" `)
}

// Makes a whole SVG file, in which one unit measures `unit_mm` millimeters.
pub fn document(title: Str, width: F64, height: F64, unit_mm: F64, shapes: Html) -> Text {
  view = "0 0 {number(width)} {number(height)}"
  width_mm = "{number(width * unit_mm)}mm"
  height_mm = "{number(height * unit_mm)}mm"
  file: Html = """
    <svg xmlns="http://www.w3.org/2000/svg" class="page-dummy" width="{width_mm}" height="{height_mm}" viewBox="{view}">
    <title>{title}</title>
    {rectangle(Area { x: 0.0, y: 0.0, width, height }, :paper)}{shapes}</svg>

    """
  file.xml()
}
