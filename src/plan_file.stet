// The plan as it's saved beside the dummies, with the edition that it was made for.
import crc
import json { Json, RawJson }
import ./audit
import ./block { Block }
import ./board { Board }
import ./edition { Depth, Edition, Measure, Picture }
import ./leftovers
import ./plan { Plan }
import ./rect { Rect }

pub const name = "saved-plan.json"

// A plan that was read back. It keeps every rule, for its own edition.
pub data Kept { edition: Edition, plan: Plan }

// Lists the largest spaces that the page had. It's none if the page is new, or described
// differently.
pub fn Kept.spaces_on(self, tonight: Edition, page: Size) -> List<Rect>? {
  if @edition.pages.get(page) != tonight.pages[page] { return none }
  leftovers.largest_spaces(@plan.open[page])
}

pub data Damaged { why: Text }

// Without the checksum, a changed digit could pass for the plan that was handed out.
data Sealed is Json { checksum: u32, plan: RawJson }

data Saved is Json {
  edition: Edition,
  pages: List<SavedPage>,
  stories: List<List<SavedPart>>,  // These are in the edition's order.
}

data SavedPage { ads: List<SavedAd>, open: List<SavedRect> }
data SavedAd { name: Text, rect: SavedRect }
data SavedPart { page: Measure, rect: SavedRect, headline_lines: Depth, picture: Picture? }
data SavedRect { column: Depth, line: Depth, columns: Measure, lines: Measure }

fn SavedRect.of(rect: Rect) -> SavedRect {
  SavedRect { column: rect.column, line: rect.line, columns: rect.columns, lines: rect.lines }
}

fn SavedRect.rect(self) -> Rect {
  Rect { column: @column, line: @line, columns: @columns, lines: @lines }
}

pub fn encode(tonight: Edition, plan: Plan) -> Text { sealed(Saved.of(tonight, plan)) }

fn sealed(saved: Saved) -> Text {
  contents = json.encode_raw(saved)
  json.encode(Sealed { checksum: crc.crc32(0, contents.text()), plan: contents }) + "\n"
}

fn Saved.of(tonight: Edition, plan: Plan) -> Saved {
  pages = List.filled_by(plan.piles.size, page => SavedPage {
    ads: plan.piles[page].ads.map(placed => {
      SavedAd { name: placed.booking.ad.name, rect: SavedRect.of(placed.rect) }
    }),
    open: plan.open[page].map(rect => SavedRect.of(rect)),
  })

  stories = plan.runs.map(run => run.parts.map(part => SavedPart {
    page: part.page,
    rect: SavedRect.of(part.block.rect),
    headline_lines: part.block.headline_lines,
    picture: part.block.picture,
  }))

  Saved { edition: tonight, pages, stories }
}

pub fn decode(source: [u8]) -> Kept {
  file = json.decode_saved<Sealed>(source) catch e { fail Damaged { why: "{e}" } }
  if crc.crc32(0, file.plan.text()) != file.checksum {
    fail Damaged { why: "it has changed since it was saved" }
  }

  saved = json.decode_saved<Saved>(file.plan.text()) catch e { fail Damaged { why: "{e}" } }
  edition.check(saved.edition) catch e { fail Damaged { why: e.message } }
  plan = saved.pasted_up() else fail Damaged { why: "it doesn't suit its own edition" }
  if audit.find_fault(saved.edition, plan) is some(fault) { fail Damaged { why: fault.message } }
  Kept { edition: saved.edition, plan }
}

fn Saved.pasted_up(self) -> Plan? {
  if @pages.size != @edition.pages.size or @stories.size != @edition.stories.size { return none }
  var board = Board(@edition)
  for index, page in @pages {
    for ad in page.ads {
      if not board.put_ad(ad.name, index, ad.rect.rect()) { return none }
    }
  }

  for index, parts in @stories {
    for part in parts {
      block = Block {
        rect: part.rect.rect(),
        headline_lines: part.headline_lines,
        picture: part.picture,
      }

      if not board.put_block(index, part.page - 1, block) { return none }
    }
  }

  Plan { ..board.plan(), open: @pages.map(page => page.open.map(each => each.rect())) }
}
