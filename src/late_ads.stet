// Places ads around what a revision has kept. They're piled on trial first, and only then are the
// stories under them ousted.
import ./advertising { promised_pages }
import ./board { Board }
import ./closing { ClosedPages }
import ./edition { Ad, side_of }
import ./late_news
import ./leftovers
import ./openings { Occupant }
import ./pile { Booking, Pile }
import ./plan_file { Kept }
import ./rect { Rect, overlap, without }
import ./stacking

type Search {
  board: read Board,
  closed: read ClosedPages,
  left_out: Set<Ad>,         // The kept plan had no place for these, just as they are now.
  is_as_it_was: List<Bool>,  // For each page, this says whether it offers them nothing new.
  // For each page, these stories were promised it and have yet to start.
  promised: List<List<Int>>,
  spare: List<Int>,
}

// What an ad's place costs the news. An earlier field matters more, and less is better.
type Cost {
  essential: Int = 0,             // This many promised or priority 1 stories are ousted.
  ranks: List<(Int, Bool)> = [],  // This is the importance of all that are, the greatest first.
  crowded: Int = 0,               // This many that were promised the page won't fit whole.
}

Cost is Ordered

// Returns true if any ad has found a place.
pub fn place_ads(edit board: Board, kept: Kept, closed: ClosedPages) -> Bool {
  claim board.follows(old board)

  if board.waiting.is_empty() { return false }
  piles = Search.of(board, kept, closed).piled()
  waiting = board.waiting.size
  for page, pile in piles {
    for placed in pile.ads[board.piles[page].ads.size..] {
      board.clear(page, placed.rect)
      if not board.put_ad(placed.booking.ad.name, page, placed.rect) {
        panic("it suited the trial")
      }
    }
  }

  board.waiting.size < waiting
}

fn Search.of(board: Board, kept: Kept, closed: ClosedPages) -> Search {
  from board, closed

  tonight = board.tonight
  is_as_it_was = tonight.page_indexes().map(page => {
    kept.spaces_on(tonight, page) == leftovers.largest_spaces(board.open[page])
      and kept.plan.piles[page].ads == board.piles[page].ads
  })

  var promised = List.filled(board.piles.size, List<Int>())
  for index, run in board.runs {
    if run.is_held() and run.story.page is some(number) and number <= promised.size {
      promised[number - 1].push(index)
    }
  }

  left_out = Set.of(kept.plan.unplaced.map(each => each.ad))
  Search {
    board,
    closed,
    left_out,
    is_as_it_was,
    promised,
    spare: advertising.spare_space(tonight),
  }
}

// One ad may leave room for another that had found none, or give it something to rest on.
fn Search.piled(self) -> List<Pile> {
  var piles = copy @board.piles, waiting = copy @board.waiting
  loop {
    var left = List<Frozen<Booking>>()
    for booking in waiting {
      if @place(edit piles, booking) { continue }
      if not @make_room(edit piles, booking) { left.push(booking) }
    }

    if left.size == waiting.size { return piles }
    waiting = left
  }
}

// The front is a last resort. Of the places that cost the news least, the ad takes the best on the
// page with the most space to spare.
fn Search.place(self, edit piles: [Pile], booking: Frozen<Booking>) -> Bool {
  pages = promised_pages(@board.tonight, booking.ad)
    .sorted_by(page => (page == 0, piles[page].area() - @spare[page], -page))
  var best: (Cost, Int, Rect)? = none
  for page in pages {
    if best is some((least, _, _)) and (page == 0 or least == Cost {}) { break }
    for (cost, rect) in @offers(piles, page, booking) {
      if not (best is some((least, _, _)) and least <= cost) { best = (cost, page, rect) }
    }
  }

  (_, page, rect) = best else return false
  piles[page].put(booking, rect)
}

// Looks for a page that would take the ad if the new ads there moved.
fn Search.make_room(self, edit piles: List<Pile>, booking: Frozen<Booking>) -> Bool {
  if @left_out.has(booking.ad) { return false }
  for page in promised_pages(@board.tonight, booking.ad).reversed() {
    if piles[page].ads.size == @board.piles[page].ads.size { continue }
    for spares_news in [true, false] {
      piles = @displacing(piles, page, booking, spares_news) else continue
      return true
    }
  }

  false
}

// Starts the page again with this ad. Returns none unless all its other new ads find a place too.
fn Search.displacing(
  self,
  piles: [Pile],
  page: Size,
  booking: Frozen<Booking>,
  spares_news: Bool,
) -> List<Pile>? {
  var changed = copy piles
  changed[page] = @board.piles[page]
  others = piles[page].bookings()[changed[page].ads.size..]
  for each in [booking] + advertising.hardest_first(@board.tonight, others) {
    offers = @offers(changed, page, each)
    best = if spares_news { offers.min_by(offer => offer.0) } else { offers.first() }
    if best is some((_, rect)) and changed[page].put(each, rect) { continue }
    if each == booking or not @place(edit changed, each) { return none }
  }

  changed
}

// Lists the places that the ad may have on the page, with the one that piles best first.
fn Search.offers(self, piles: [Pile], page: Size, booking: Frozen<Booking>) -> List<(Cost, Rect)> {
  if @closed.has(page + 1) { return [] }
  pile = piles[page]
  if advertising.passes_limit(@board.tonight, page, pile, booking.ad) { return [] }
  if pile.has_rival_of(booking) { return [] }
  rects = stacking.resting_places(pile, booking.ad, side_of(page + 1))
  if rects.is_empty() { return [] }

  occupants = @occupants(piles, page)
  pinned = occupants.filter(each => @closed.pins(@board.runs[each.story], page + 1))
  offers = rects
    .filter(rect => pinned.all(each => overlap(each.rect, rect) is none))
    .map(rect => (@cost(pile, page, occupants, rect), rect))
  if not @left_out.has(booking.ad) { return offers }

  has_passed_up = @is_as_it_was[page]
    and occupants.size == @occupants(@board.piles, page).size
    and pile.ads.size == @board.piles[page].ads.size
  offers.filter(offer => not has_passed_up and offer.0.ranks.is_empty())
}

// Lists the blocks on the page whose stories haven't been ousted from it, or from an earlier one.
fn Search.occupants(self, piles: [Pile], page: Size) -> List<Occupant> {
  var found = List<Occupant>()
  for story, run in @board.runs {
    at = run.parts.find_where(part => part.page == page + 1) else continue
    if run.parts[..=at].all(part => piles[part.page - 1].is_free(part.block.rect)) {
      found.push(Occupant { story, rect: run.parts[at].block.rect })
    }
  }

  found
}

fn Search.cost(self, pile: Pile, page: Size, occupants: [Occupant], rect: Rect) -> Cost {
  ousted = occupants
    .filter(each => overlap(each.rect, rect) is not none)
    .map(each => late_news.importance(@board.runs[each.story].story))
  Cost {
    essential: ousted.count(rank => rank.1),
    ranks: ousted.sorted().reversed(),
    crowded: @crowded(pile, page, rect),
  }
}

fn Search.crowded(self, pile: Pile, page: Size, rect: Rect) -> Int {
  if @promised[page].is_empty() { return 0 }
  var open = without(@board.open[page], rect)
  for placed in pile.ads { open = without(open, placed.rect) }
  spaces = leftovers.largest_spaces(open)
  @promised[page].count(index => not late_news.fits_whole(@board, page, spaces, index))
}
