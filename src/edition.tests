fn with_fields(fields: Str) -> Text {
  `{"grid": {"columns": 6, "lines": 100}, "pages": [{}], ` + fields + "}"
}

fn refusal(source: Str) -> Text {
  _ = parse(source) catch e { return e.message }
  "accepted"
}

test "what's left out takes its default" {
  edition = parse(with_fields(`"stories": [{"slug": "FLOOD", "lines": 80}]`))
  expect edition.pages == [Page { section: none, flag: 0, ad_limit: 100 }]
  expect edition.stories == [Story { slug: "FLOOD", lines: 80, priority: 3 }]
}

test "an ad's promises are read" {
  ad = `{"name": "A", "columns": 2, "lines": 9, "page": 3, "side": "right", "edge": "inside"}`
  expect parse(with_fields(`"ads": [` + ad + "]")).ads
    == [Ad { name: "A", columns: 2, lines: 9, page: 3, side: :right, edge: :inside }]
}

test "a misspelled promise isn't ignored" {
  source = with_fields(`"ads": [{"name": "A", "columns": 2, "lines": 9, "pgae": 3}]`)
  expect refusal(source).contains("pgae")
}

test "a measure is checked where it comes in" {
  story = `{"slug": "A", "lines": ` + each("0", "-4", "1000001", "2.5") + "}"
  expect refusal(with_fields(`"stories": [` + story + "]")).contains("stories[0].lines")
}

test "a name is one line that XML can hold" {
  title = each("", " ", `a\nb`, `a\tb`, `\u001b[2J`, `\uffff`)
  expect refusal(with_fields(`"title": "` + title + `"`)).contains("must be one line of text")
}

test "pages have to make sense" {
  grid = `{"grid": {"columns": 6, "lines": 100}, "pages": `
  expect refusal(grid + "[]}") == "an edition needs at least one page"
  expect refusal(grid + `[{"flag": 100}]}`) == "accepted"
  expect refusal(grid + `[{}, {"flag": 101}]}`) == "the flag of page 2 is deeper than the page"
  expect refusal(grid + `[{"section": "Sport"}, {"section": "SPORT"}]}`)
    == `one section is spelled both "Sport" and "SPORT"`
}

test "names tell ads and stories apart" {
  ad = `{"name": "A", "columns": 1, "lines": 1}`
  expect refusal(with_fields(`"ads": [` + "{ad}, {ad}]")) == `two ads are named "A"`
  story = `{"slug": "S", "lines": 1}`
  expect refusal(with_fields(`"stories": [` + "{story}, {story}]"))
    == `two stories have the slug "S"`
}

test "a slip in a rival's name is refused" {
  acme = `{"name": "Acme", "columns": 1, "lines": 1}`
  expect refusal(with_fields(`"rivals": [["Acme", "Blot"]], "ads": [` + acme + "]"))
    == `the rival "Blot" isn't the advertiser of any ad`

  sale = `{"name": "Sale", "advertiser": "` + each("acme", "Acme ") + `", "columns": 1, "lines": 1}`
  expect refusal(with_fields(`"ads": [` + "{acme}, {sale}]"))
    .starts_with(`one advertiser is spelled both "Acme" and `)
}

// The names are written as in JSON.
fn with_advertisers(one: Str, other: Str) -> Text {
  ads = [one, other].map(name => `{"name": "` + name + `", "columns": 1, "lines": 1}`)
  with_fields(`"ads": [` + ads.join(", ") + "]")
}

test "a doubled or a no-break space doesn't make another advertiser" {
  other = each("Acme  Motors", `Acme\u00a0Motors`)
  expect refusal(with_advertisers("Acme Motors", other)).starts_with("one advertiser is spelled")
}

const blanks: List<Text> = [
  "",
  `\u00ad`,
  `\u200b`,
  `\u200d`,
  `\u2060`,
  `\ufe0f`,
  `\ufeff`,
  " ",
  "   ",
  `\u00a0`,
  `\u2009`,
  `\u202f`,
  `\u3000`,
  ` \u200b `,
]

// In each row, the spellings are taken for one name.
const look_alikes: List<List<Text>> = [
  blanks,
  ["'", `\u2018`, `\u2019`, `\u02bc`, `\u00b4`, ` \u00b4 `, `\u1ffd`, `\u0060`, `\uff40`],
  [`\"`, `\u201c`, `\u201d`],
  ["-", `\u2010`, `\u2011`, `\u2013`, `\u2014`, `\u2212`, `\u207b`, " - "],
  ["fi", "FI", `\ufb01`, `\uff46\uff49`],
  [`\u00e9`, `e\u0301`, `E\u0301`],
  ["e", `e `],
  ["e'", `e\u00b4`],
  [`\u00eb`],
  [`e\u00a8`],
  [`\u0435`],  // This is the Cyrillic letter that looks like an e.
  ["."],
]

test "two names are refused just if they look alike" {
  spellings = look_alikes.flat_map(row => row)
  for at, one in spellings {
    for other in spellings[..at] {
      are_alike = look_alikes.any(row => row.has(one) and row.has(other))
      expect refusal(with_advertisers("Jo{one}s", "Jo{other}s"))
        .starts_with(if are_alike { "one advertiser is spelled" } else { "accepted" })
    }
  }
}

// Some of these join up with the letter before them, or change their form at the end of a word.
const letters: List<Text> = [
  "B",
  "&",
  "e",
  "'",
  `\u00b4`,
  `\u0301`,
  `\u0300`,
  `\u0323`,
  `\u03a3`,
  `\u1100`,
  `\u1161`,
  `\ufb01`,
]

// This is a letter, with what comes before it in each of two spellings.
data Spaced { letter: u8, gaps: (u8?, u8?) }

fn gap(choice: u8?) -> Text { blanks[Int(choice else 0) % blanks.size] }

test "two advertisers or sections that differ only in spaces are refused" (name: [Spaced; 5]) {
  var one = "", other = ""
  for each in name {
    letter = letters[Int(each.letter) % letters.size]
    one += gap(each.gaps.0) + letter
    other += gap(each.gaps.1) + letter
  }

  if one == other { other += " " }
  expect refusal(with_advertisers(one, other)).starts_with("one advertiser is spelled")
  pages = [one, other].map(section => `{"section": "` + section + `"}`).join(", ")
  expect refusal(`{"grid": {"columns": 6, "lines": 100}, "pages": [` + pages + "]}")
    .starts_with("one section is spelled")
}

test "a combining accent after a space may be its letter's, or stand alone" {
  (one, other) =
    each((`Jose\u0301`, `Jose \u0301`), (`Joe\u00b4s`, `Joe \u0301s`), (`\u00b4Tis`, `\u0301Tis`))
  expect refusal(with_advertisers(one, other)).starts_with("one advertiser is spelled")
}

test "a name that shows nothing is blank" {
  for title in blanks {
    expect refusal(with_fields(`"title": "` + title + `"`)).contains("not blank")
  }
}

test "damaged input is read or refused, without a panic" (position: u16, new_byte: u8?) {
  var input =
    with_fields(`"ads": [{"name": "A", "columns": 2, "lines": 9}], "rivals": [["A"]]`).into_bytes()
  index = Int(position) % input.size
  if new_byte is some(byte) { input[index] = byte } else { input.truncate(index) }
  _ = parse(input) catch Invalid(_) { return }
}
