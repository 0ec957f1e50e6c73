// What the editor gives: the grid, the pages, the booked ads and the night's stories.
//
// Widths are counted in columns, and depths in lines of body type.
import json { Json }
import unicode

// The upper limits keep areas, and the costs that are worked out from them, far from overflow.
pub type Columns = Int where 1 <= it <= 100
pub type Measure = Int where 1 <= it <= 1_000_000
pub type Depth = Int where 0 <= it <= 1_000_000
pub type Points = F64 where 1.0 <= it <= 1_000_000.0, "must be 1 to 1000000 points"
pub type Gutter = F64 where 0.0 <= it <= 1_000_000.0, "must be 0 to 1000000 points"
pub type Percent = Int where 0 <= it <= 100
pub type Name = Text where is_name(it), "must be one line of text, and not blank"

pub data Edition {
  title: Name = "Page dummy",
  grid: Grid,
  pages: List<Page>,
  ads: List<Ad> = [],
  rivals: List<List<Name>> = [],  // No two advertisers of one group may share a page.
  stories: List<Story> = [],
}

pub data Grid {
  columns: Columns,
  lines: Measure,
  column_width: Points = 132.0,
  gutter: Gutter = 12.0,
  leading: Points = 10.0,  // This is the height of one line.
}

pub data Page {
  section: Name? = none,
  flag: Depth = 0,  // These lines at the top are kept for the nameplate or the section's title.
  ad_limit: Percent = 100,  // Ads may cover this much of the space below the flag.
}

pub table Side | label: Str {
  left         | "left-hand"
  right        | "right-hand"
}

pub type Edge = outside | inside

pub data Ad {
  name: Name,
  advertiser: Name? = none,
  columns: Measure,
  lines: Measure,

  // Each of these that's given is a promise.
  page: Measure? = none,
  section: Name? = none,
  side: Side? = none,
  edge: Edge? = none,
}

pub data Picture { columns: Measure, lines: Measure }

pub data Story {
  slug: Name,
  headline: Name? = none,
  lines: Measure,         // This is the length of the text, set one column wide.
  priority: Measure = 3,  // 1 is the most important.
  picture: Picture? = none,
  page: Measure? = none,  // The story has to start here.
  section: Name? = none,
}

pub Edition is Json

pub data Invalid { message: Text }

// Names go into the report and into XML, where control characters have no place.
fn is_name(text: Str) -> Bool {
  for c in text.chars {
    if c.is_unsafe_to_print() or Int(c) < 0x20 or Int(c) is 0xFFFE | 0xFFFF { return false }
  }

  text.chars.any(c => not c.is_space() and not unicode.is_default_ignorable(c))
}

// An ad that names no advertiser stands for itself.
pub fn Ad.client(self) -> Str { @advertiser else @name }

pub fn Ad.area(self) -> Int { @columns * @lines }

// Other stories give way to one of these, sooner than have it held.
pub fn Story.is_essential(self) -> Bool { @priority == 1 or @page is not none }

pub fn Edition.page_indexes(self) -> List<Int> { List.filled_by(@pages.size, page => page) }

// This is the space below the page's flag, in lines that are one column wide.
pub fn Edition.page_area(self, page: Size) -> Int {
  @grid.columns * (@grid.lines - @pages[page].flag)
}

// A story that names no section can go on any page.
pub fn Edition.is_in_section(self, story: Story, page: Size) -> Bool {
  story.section is none or story.section == @pages[page].section
}

// A promised page comes before the section, so that a sports story can start on the front.
pub fn Edition.may_start(self, story: Story, page: Size) -> Bool {
  if story.page is some(number) { number == page + 1 } else { @is_in_section(story, page) }
}

// Pages are numbered from 1, and the front page is a right-hand one.
pub fn side_of(page_number: Int) -> Side {
  if page_number % 2 == 1 { :right } else { :left }
}

pub fn parse(source: [u8]) -> Edition {
  edition = json.decode_strict<Edition>(source) catch e { fail Invalid { message: "{e}" } }

  // A slip in a name would quietly put rivals on one page, or split a section.
  check_spelling("section", edition.pages.filter_map(page => page.section))
  check_spelling("advertiser", edition.ads.map(ad => copy ad.client()))
  check(edition)
  edition
}

// This leaves out spellings, since a saved plan may have two that were allowed when it was made.
pub fn check(edition: Edition) {
  check_pages(edition)
  check_unique("ads are named", edition.ads.map(ad => ad.name))
  check_unique("stories have the slug", edition.stories.map(story => story.slug))
  check_rivals(edition)
}

fn check_pages(edition: Edition) {
  if edition.pages.is_empty() {
    fail Invalid { message: "an edition needs at least one page" }
  }

  for index, page in edition.pages {
    if page.flag > edition.grid.lines {
      fail Invalid { message: "the flag of page {index + 1} is deeper than the page" }
    }
  }
}

fn check_unique(what: Str, names: [Name]) {
  var seen = Set<Text>()
  for name in names {
    if seen.has(name) { fail Invalid { message: "two {what} \"{name}\"" } }
    seen.add(name)
  }
}

// A slip in a name would quietly put rivals on one page, so names have to match exactly.
fn check_rivals(edition: Edition) {
  booked = Set.of(edition.ads.map(ad => copy ad.client()))
  for group in edition.rivals {
    for name in group {
      if not booked.has(name) {
        fail Invalid { message: "the rival \"{name}\" isn't the advertiser of any ad" }
      }
    }
  }
}

// Refuses names that differ only in ways that a reader overlooks, such as their case or spaces.
fn check_spelling(what: Str, names: [Text]) {
  // A space decides whether an accent after it stands alone, so names are read both ways.
  for separator in [" ", ""] {
    var spellings = Map<Text, Text>()
    for name in names {
      first = spellings.get_or_insert(appearance(unicode.words(name).join(separator)), name)
      if first != name {
        fail Invalid { message: "one {what} is spelled both \"{first}\" and \"{name}\"" }
      }
    }
  }
}

// Names that were typed or pasted differently, but look alike in print, give the same text.
fn appearance(name: Str) -> Text {
  var visible = "", typed = ""
  for c in name.chars {
    if not unicode.is_default_ignorable(c) { visible.push_char(c) }
  }

  for word in unicode.words(unicode.name_key(unicode.nfkc(visible))) {
    for at, c in word.char_list() {
      // NFKC turns an acute accent that stands alone into a space and a combining one.
      typed.push_char(if at == 0 and c == '\u{301}' { '\'' } else { as_typed(c) })
    }
  }

  typed
}

// Undoes a word processor's curly quotes and dashes, and what's typed in mistake for them.
table as_typed(c: Char) -> Char {
  '\u{2018}' or '\u{2019}' or '\u{2bc}' or '`' => '\''
  '\u{201c}' or '\u{201d}'                     => '"'
  '\u{2010}'..='\u{2015}' or '\u{2212}'        => '-'
  else                                         => c
}
