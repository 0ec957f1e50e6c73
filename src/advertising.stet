// Decides which page each ad goes on.
import ./block { picture_area }
import ./edition { Ad, Edition, side_of }
import ./pile { Booking, Pile, PlacedAd }
import ./rect { Rect }
import ./rules {
  booked_area, is_on_its_page, names_its_rivals, suit_pages, suits_page, times_booked, times_placed,
}
import ./stacking

pub table Obstacle | explanation: Str {
  no_such_page     | "no page matches its promises"
  too_large        | "it's too large for any page that it may go on"
  rivals           | "a rival is on every page that could take it"
  no_room          | "no room was found on the pages that it may go on"
}

pub data UnplacedAd { ad: Ad, obstacle: Obstacle }

pub data AdPlan {
  piles: List<Pile>,  // There's one for each page.
  unplaced: List<UnplacedAd>,
}

// Every ad is on a page that suits it or is unplaced, as many times as it was booked.
pub spec fn AdPlan.is_sound(self, tonight: Edition) -> Bool {
  suit_pages(tonight, @piles) and every ad: Ad {
    times_placed(@piles, ad) + @unplaced.map(each => each.ad).count_of(ad)
      == tonight.ads.count_of(ad)
  }
}

pub fn place_ads(tonight: Edition) -> AdPlan {
  claim result.is_sound(tonight)

  spare = spare_space(tonight)
  var piles = List.filled_by(tonight.pages.size, page => empty_pile(tonight, page))
  var left_out = List<Frozen<Booking>>()
  bookings = tonight.ads.map(ad => Frozen.of(Booking.of(tonight, ad)))
  order = hardest_first(tonight, bookings)
  for at, booking in order {
    invariant suit_pages(tonight, piles)
    invariant every ad: Ad {
      times_placed(piles, ad) + times_booked(left_out, ad) == times_booked(order[..at], ad)
    }

    if place(tonight, spare, edit piles, booking) { continue }
    if not make_room(tonight, spare, edit piles, booking) { left_out.push(booking) }
  }

  prove every ad: Ad { times_booked(bookings, ad) == tonight.ads.count_of(ad) }

  // Moving ads, or piling them again, may leave room for one that had found none.
  loop {
    invariant every ad: Ad {
      times_placed(piles, ad) + times_booked(left_out, ad) == tonight.ads.count_of(ad)
    }

    neaten_all(tonight, edit piles)
    waiting = left_out.size
    left_out = place_each(tonight, spare, edit piles, left_out)
    if left_out.size == waiting { piles = with_lighter_front(tonight, spare, piles) else break }
  }

  AdPlan.of(tonight, piles, left_out.map(booking => booking.ad))
}

fn neaten_all(tonight: Edition, edit piles: [Pile]) {
  proved require suit_pages(tonight, piles)
  claim suit_pages(tonight, piles)
  claim every ad: Ad { times_placed(piles, ad) == times_placed(old piles, ad) }

  for page, edit pile in piles { pile = neatened(pile, page) }
}

// Places the front page's ads again. Returns none unless some go inside, and all find a place.
fn with_lighter_front(tonight: Edition, spare: [Int], piles: [Pile]) -> List<Pile>? {
  proved require suit_pages(tonight, piles)
  claim if result is some(changed) { suit_pages(tonight, changed) }
  claim if result is some(changed) {
    every ad: Ad { times_placed(changed, ad) == times_placed(piles, ad) }
  }

  front = hardest_first(tonight, piles[0].bookings())
  var changed = copy piles
  changed[0] = empty_pile(tonight, 0)
  left_out = place_each(tonight, spare, edit changed, front)
  if left_out.is_empty() and changed[0].ads.size < front.size { changed } else { none }
}

pub fn AdPlan.of(tonight: Edition, take piles: List<Pile>, left_out: [Ad]) -> AdPlan {
  claim result.piles == old piles and result.unplaced.map(each => each.ad) == left_out

  unplaced = left_out.map(ad => {
    UnplacedAd { ad, obstacle: obstacle(tonight, piles, Frozen.of(Booking.of(tonight, ad))) }
  })

  AdPlan { piles, unplaced }
}

// Ads arrive one at a time, and make a neater pile once they're all known.
pub fn neatened(take pile: Pile, page: Size) -> Pile {
  claim stacking.is_pile_of(result, old pile, (old pile).bookings())
  claim every tonight: Edition {
    if suits_page(tonight, page, old pile) { suits_page(tonight, page, result) }
  }

  neater = stacking.restack(pile, pile.bookings(), side_of(page + 1)) else return pile
  if neater.gaps.size <= pile.gaps.size { neater } else { pile }
}

// Here and below, `page` is an index into the edition's pages. The edge is left to `stacking`.
fn is_promised(tonight: Edition, ad: Ad, page: Size) -> Bool {
  (ad.page is none or ad.page == page + 1)
    and (ad.section is none or ad.section == tonight.pages[page].section)
    and (ad.side is none or ad.side == side_of(page + 1))
}

pub fn promised_pages(tonight: Edition, ad: Ad) -> List<Int> {
  claim every page: Int { result.has(page) == is_on_its_page(tonight, ad, page) }

  tonight.page_indexes().filter(page => is_promised(tonight, ad, page))
}

// The ads with the fewest pages to choose from go first, and then the largest.
pub fn hardest_first(tonight: Edition, bookings: [Frozen<Booking>]) -> List<Frozen<Booking>> {
  claim is_permutation(result, bookings)

  bookings.sorted_by(booking => (promised_pages(tonight, booking.ad).size, -booking.ad.area()))
}

pub fn empty_pile(tonight: Edition, page: Size) -> Pile {
  claim suits_page(tonight, page, result) and result.ads.is_empty()

  Pile(tonight.grid.columns, tonight.grid.lines, tonight.pages[page].flag)
}

pub fn added(tonight: Edition, page: Size, pile: Pile, booking: Frozen<Booking>) -> Pile? {
  claim if result is some(taller) and suits_page(tonight, page, pile) {
    if is_on_its_page(tonight, booking.ad, page) and names_its_rivals(tonight, booking) {
      suits_page(tonight, page, taller)
    }
  }

  claim if result is some(taller) {
    is_permutation(taller.bookings(), pile.bookings() + [booking])
  }

  if passes_limit(tonight, page, pile, booking.ad) { return none }
  prove pile.area() == booked_area(pile.bookings())
  taller = try stacking.with_ad(pile, booking, side_of(page + 1))
  prove booked_area(taller.bookings()) >= 0
  taller
}

// Returns the pile with the ad in this very rectangle, if that suits both the ad and the page.
pub fn added_at(
  tonight: Edition,
  page: Size,
  pile: Pile,
  booking: Frozen<Booking>,
  rect: Rect,
) -> Pile? {
  claim if result is some(taller) and suits_page(tonight, page, pile) {
    if names_its_rivals(tonight, booking) { suits_page(tonight, page, taller) }
  }

  claim if result is some(taller) { taller.ads == pile.ads + [PlacedAd { booking, rect }] }

  ad = booking.ad
  if not is_promised(tonight, ad, page) or passes_limit(tonight, page, pile, ad) { return none }
  if not stacking.keeps_edge(ad, rect.column, pile.columns, side_of(page + 1)) { return none }
  var taller = pile
  if taller.put(booking, rect) { taller } else { none }
}

pub fn passes_limit(tonight: Edition, page: Size, pile: Pile, ad: Ad) -> Bool {
  pile.area() + ad.area() > tonight.page_area(page) * tonight.pages[page].ad_limit / 100
}

// Estimates the space that the news will leave on each page, which may be less than none. A story
// counts evenly against the pages that it may start on.
pub fn spare_space(tonight: Edition) -> List<Int> {
  var spare = tonight.page_indexes().map(page => tonight.page_area(page))
  for story in tonight.stories {
    pages = tonight.page_indexes().filter(page => tonight.may_start(story, page))
    for page in pages {
      spare[page] -= (story.lines + picture_area(story.picture)) / pages.size
    }
  }

  spare
}

// Puts the ad on the page with the most space to spare that takes it. The front page is a last
// resort, and a tie goes to the later page, which leaves the early ones to the news.
fn place(tonight: Edition, spare: [Int], edit piles: [Pile], booking: Frozen<Booking>) -> Bool {
  proved require suit_pages(tonight, piles) and names_its_rivals(tonight, booking)
  claim suit_pages(tonight, piles)
  claim every ad: Ad {
    times_placed(piles, ad) == times_placed(old piles, ad) + Int(result and booking.ad == ad)
  }

  pages = promised_pages(tonight, booking.ad)
    .sorted_by(page => (page == 0, piles[page].area() - spare[page], -page))
  for page in pages {
    piles[page] = added(tonight, page, piles[page], booking) else continue
    return true
  }

  false
}

// Returns those that no page takes.
fn place_each(
  tonight: Edition,
  spare: [Int],
  edit piles: [Pile],
  bookings: [Frozen<Booking>],
) -> List<Frozen<Booking>> {
  proved require suit_pages(tonight, piles)
  proved require every booking in bookings { names_its_rivals(tonight, booking) }
  claim suit_pages(tonight, piles)
  claim every booking in result { names_its_rivals(tonight, booking) }
  claim every ad: Ad {
    times_placed(piles, ad) + times_booked(result, ad)
      == times_placed(old piles, ad) + times_booked(bookings, ad)
  }

  var left_out = List<Frozen<Booking>>()
  for booking in bookings {
    if not place(tonight, spare, edit piles, booking) { left_out.push(booking) }
  }

  left_out
}

// Looks for a page that would take the ad if some of its ads moved to other pages.
fn make_room(
  tonight: Edition,
  spare: [Int],
  edit piles: List<Pile>,
  booking: Frozen<Booking>,
) -> Bool {
  proved require suit_pages(tonight, piles) and names_its_rivals(tonight, booking)
  claim suit_pages(tonight, piles)
  claim every ad: Ad {
    times_placed(piles, ad) == times_placed(old piles, ad) + Int(result and booking.ad == ad)
  }

  for page in promised_pages(tonight, booking.ad).reversed() {
    piles = displacing(tonight, spare, piles, page, booking) else continue
    return true
  }

  false
}

// Starts the page again with the new ad. Returns none unless all its old ads find a place too.
fn displacing(
  tonight: Edition,
  spare: [Int],
  piles: [Pile],
  page: Size,
  booking: Frozen<Booking>,
) -> List<Pile>? {
  proved require suit_pages(tonight, piles)
  proved require is_on_its_page(tonight, booking.ad, page) and names_its_rivals(tonight, booking)
  claim if result is some(changed) { suit_pages(tonight, changed) }
  claim if result is some(changed) {
    every ad: Ad {
      times_placed(changed, ad) == times_placed(piles, ad) + Int(booking.ad == ad)
    }
  }

  var pile = try added(tonight, page, empty_pile(tonight, page), booking)
  var displaced = List<Frozen<Booking>>()
  others = hardest_first(tonight, piles[page].bookings())
  for at, other in others {
    invariant every each in displaced { names_its_rivals(tonight, each) }
    invariant every ad: Ad {
      times_booked(pile.bookings(), ad) + times_booked(displaced, ad)
        == times_booked(others[..at], ad) + Int(booking.ad == ad)
    }

    if added(tonight, page, pile, other) is some(taller) {
      pile = taller
    } else {
      displaced.push(other)
    }
  }

  var changed = copy piles
  changed[page] = pile
  left_out = place_each(tonight, spare, edit changed, displaced)
  if left_out.is_empty() { changed } else { none }
}

fn obstacle(tonight: Edition, piles: [Pile], booking: Frozen<Booking>) -> Obstacle {
  promised = promised_pages(tonight, booking.ad)
  if promised.is_empty() { return :no_such_page }
  large_enough = promised.filter(page => {
    added(tonight, page, empty_pile(tonight, page), booking) is not none
  })

  if large_enough.is_empty() { return :too_large }
  if large_enough.all(page => piles[page].has_rival_of(booking)) { :rivals } else { :no_room }
}
