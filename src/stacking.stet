// Searches for a way to pile one page's ads up from its bottom corners.
import ./edition { Ad, Side }
import ./pile { Booking, Pile }
import ./rect { Rect, overlap }
import ./rules { is_at_its_edge, keeps_edges }

// A search may back up and try this many other positions before it gives up.
const retries = 200

type Search {
  side: Side,
  allows_gaps: Bool,  // An ad may overhang the ones below it.
  drops_left: Int,
}

// The pile is on the same page, and has just these ads, in any order.
pub spec fn is_pile_of(pile: Pile, page: Pile, bookings: [Frozen<Booking>]) -> Bool {
  pile.has_page_of(page) and is_permutation(pile.bookings(), bookings)
}

// Returns the pile with one more ad. The others are piled again if that's what it takes.
pub fn with_ad(pile: Pile, booking: Frozen<Booking>, side: Side) -> Pile? {
  claim if result is some(taller) { is_pile_of(taller, pile, pile.bookings() + [booking]) }
  claim if result is some(taller) and keeps_edges(pile, side) { keeps_edges(taller, side) }

  if pile.has_rival_of(booking) { return none }
  added_on_top(pile, booking, side, allows_gaps: false)
    else restack(pile, pile.bookings() + [booking], side)
    else added_on_top(pile, booking, side, allows_gaps: true)
}

// Piles these ads on an empty copy of `page`. It leaves a gap under an ad only if it finds no solid
// pile.
pub fn restack(page: Pile, bookings: [Frozen<Booking>], side: Side) -> Pile? {
  claim if result is some(pile) { is_pile_of(pile, page, bookings) and keeps_edges(pile, side) }

  widest_first = bookings.sorted_by(booking => (-booking.ad.columns, -booking.ad.lines))
  for allows_gaps in [false, true] {
    var search = Search { side, allows_gaps, drops_left: bookings.size + retries }
    found = search.finish(Pile(page.columns, page.lines, page.flag), widest_first)
    if found is not none { return found }
  }

  none
}

fn added_on_top(pile: Pile, booking: Frozen<Booking>, side: Side, allows_gaps: Bool) -> Pile? {
  claim if result is some(taller) { is_pile_of(taller, pile, pile.bookings() + [booking]) }
  claim if result is some(taller) and keeps_edges(pile, side) { keeps_edges(taller, side) }

  column = try positions(pile, booking.ad, side, allows_gaps).first()
  var taller = pile
  if taller.drop(booking, column) { taller } else { none }
}

// Tries each waiting ad in each position, best first, until all of them are on the pile.
fn Search.finish(edit self, pile: Pile, waiting: [Frozen<Booking>]) -> Pile? {
  claim @side == old @side
  claim if result is some(full) { is_pile_of(full, pile, pile.bookings() + waiting) }
  claim if result is some(full) and keeps_edges(pile, @side) { keeps_edges(full, @side) }

  if waiting.is_empty() { return pile }
  for index, booking in waiting {
    if index > 0 and stacks_alike(booking.ad, waiting[index - 1].ad) { continue }
    for column in positions(pile, booking.ad, @side, @allows_gaps) {
      if @drops_left == 0 { return none }
      @drops_left -= 1

      var taller = pile, others = copy waiting
      if not taller.drop(booking, column) { continue }
      _ = others.remove(index)
      found = @finish(taller, others)
      if found is not none { return found }
    }
  }

  none
}

fn stacks_alike(a: Ad, b: Ad) -> Bool {
  a.columns == b.columns and a.lines == b.lines and a.edge == b.edge
}

// Lists the columns where the ad could start. The best comes first: it's the one that leaves the
// pile solid, low and even, and then the one that's nearest to the page's outside edge.
fn positions(pile: Pile, ad: Ad, side: Side, allows_gaps: Bool) -> List<Int> {
  claim every column in result { is_at_its_edge(ad, column, pile.columns, side) }

  var ranked = List<(Int, Int, Int, Int)>()
  for column in 0..=pile.columns - ad.columns {
    invariant every rank in ranked { is_at_its_edge(ad, rank.3, pile.columns, side) }

    right = column + ad.columns
    if not keeps_edge(ad, column, pile.columns, side) { continue }
    if not is_step(pile, column) and not is_step(pile, right) { continue }

    below = pile.floors[column..right]
    base = below.min() else panic("an ad is at least a column wide")
    gap = below.sum(floor => floor - base)
    if base - ad.lines < pile.flag or (gap > 0 and not allows_gaps) { continue }

    rect = Rect { column, line: base - ad.lines, columns: ad.columns, lines: ad.lines }
    margin = from_outside(ad, column, pile.columns, side)
    ranked.push((gap, unevenness(pile, rect) - rect.line, margin, column))
  }

  ranked.sorted().map(rank => rank.3)
}

// Lists every place where the ad would rest on the foot of the page or on another ad, even in a
// hollow. They're ranked as above, and those that line up with nothing come after those that do.
pub fn resting_places(pile: Pile, ad: Ad, side: Side) -> List<Rect> {
  foot = Rect { column: 0, line: pile.lines, columns: pile.columns, lines: 1 }
  supports = [foot] + pile.ads.map(placed => placed.rect)
  var ranked = List<((Int, Bool, Int, Int), Rect)>()
  for base, level in supports.group_by(support => support.line) {
    for column in 0..=pile.columns - ad.columns {
      rect = Rect { column, line: base - ad.lines, columns: ad.columns, lines: ad.lines }
      below = Rect { ..rect, line: base, lines: 1 }
      overhang = ad.columns - level.sum(support => overlap(support, below)?.columns else 0)
      if overhang == ad.columns or not pile.is_free(rect) { continue }
      if not keeps_edge(ad, column, pile.columns, side) { continue }

      is_adrift = not is_step(pile, column) and not is_step(pile, rect.right())
      margin = from_outside(ad, column, pile.columns, side)
      ranked.push(((overhang, is_adrift, unevenness(pile, rect) - rect.line, margin), rect))
    }
  }

  ranked.sorted_by(each => each.0).map(each => each.1)
}

fn from_outside(ad: Ad, column: Int, page_columns: Int, side: Side) -> Int {
  if side == :left { column } else { page_columns - ad.columns - column }
}

pub fn keeps_edge(ad: Ad, column: Int, page_columns: Int, side: Side) -> Bool {
  claim result == is_at_its_edge(ad, column, page_columns, side)

  edge = ad.edge else return true
  from_outside(ad, column, page_columns, side)
    == if edge == :outside { 0 } else { page_columns - ad.columns }
}

// An ad lines up with a side of the page or a step in the pile.
fn is_step(pile: Pile, column: Int) -> Bool {
  column == 0 or column == pile.columns or pile.floors[column - 1] != pile.floors[column]
}

// Adds up the heights of the steps that the pile would have with `rect` on it.
fn unevenness(pile: Pile, rect: Rect) -> Int {
  var floors = copy pile.floors, total = 0
  for column in rect.column..rect.right() { floors[column] = min(floors[column], rect.line) }
  for column in 1..floors.size { total += (floors[column] - floors[column - 1]).abs() }
  total
}
