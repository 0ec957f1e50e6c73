// Moves ads off a page, to make room for the stories that were promised it.
//
// Each step takes one ad off the page and finds it another. It may push other ads out to get there,
// and those then need a page too. A step only counts once all of them have one, so no ad is lost.
import ./advertising { AdPlan, added, empty_pile, hardest_first, promised_pages }
import ./edition { Ad, Edition }
import ./pile { Booking, Pile }
import ./promises { Harm, Promises }
import ./rules {
  costs_no_ad, is_on_its_page, keeps_every_ad, names_its_rivals, spares_the_front, suit_pages,
  suits_page, times_booked, times_placed,
}

const most_pushes = 8  // In one step, this many ads may push others out.

// A page's search gives up after this much work. Looking at a page for an ad counts as 1.
pub table Effort | work: Int {
  full           | 1_000_000
  brief          | 20_000  // This is enough for a page that has been searched once, on other terms.
}

const stacking_effort = 10  // This is for each ad on the pile.
const makeup_effort = 500   // This is for each story.

type Piles = List<Frozen<Pile>>
type Bookings = List<Frozen<Booking>>

// A step that's under way. An ad that has pushed its way in isn't pushed out again.
type Shuffle { piles: Piles, homeless: Bookings, pushers: Bookings }

type Search {
  tonight: read Edition,
  promises: read Promises,
  spare: [Int],
  start: [Frozen<Pile>],
  page: Size,     // This is the index of the page that's being cleared.
  wanted: [Int],  // It's cleared for those of these stories that were promised it.
  effort: Effort,

  may_cut: Bool = false,  // Stories that were promised other pages may lose some of their room.
  ceiling: Int = 0,       // After this step, the ads on the page have to cover less than this.
  effort_left: Int = 0,
  harms: Map<(Int, List<Int>), Harm> = Map(),  // These are cached by page and floors.
}

spec fn thawed(piles: [Frozen<Pile>]) -> [Pile] { piles.map(pile => pile.value) }

spec fn Shuffle.is_sound(self, tonight: Edition) -> Bool {
  suit_pages(tonight, thawed(@piles))
    and every booking in @homeless { names_its_rivals(tonight, booking) }
}

spec fn Shuffle.count_of(self, ad: Ad) -> Int {
  times_placed(thawed(@piles), ad) + times_booked(@homeless, ad)
}

// `wanted` has the indexes of the promised stories that need room. It's none if no ad moves.
pub fn moved_for(
  tonight: Edition,
  ads: AdPlan,
  promises: Promises,
  wanted: [Int],
  effort: Effort,
) -> AdPlan? {
  proved require ads.is_sound(tonight)
  claim if result is some(moved) {
    moved.is_sound(tonight) and keeps_every_ad(tonight, ads.piles, moved.piles)
  }

  if wanted.is_empty() { return none }
  piles = clear_pages(tonight, ads.piles, promises, wanted, effort)
  if piles == ads.piles { return none }
  topped_up(tonight, piles, promises, ads.unplaced.map(each => each.ad))
}

fn clear_pages(
  tonight: Edition,
  start: [Pile],
  promises: Promises,
  wanted: [Int],
  effort: Effort,
) -> List<Pile> {
  proved require suit_pages(tonight, start)
  claim costs_no_ad(tonight, start, result)

  spare = advertising.spare_space(tonight)
  stories = wanted.map(index => tonight.stories[index]).sorted_by(story => story.priority)
  var piles = start.map(pile => Frozen.of(pile))
  for number in Set.of(stories.filter_map(story => story.page)) {
    invariant costs_no_ad(tonight, start, thawed(piles))

    var search = Search { tonight, promises, spare, start: piles, page: number - 1, wanted, effort }
    piles = search.cleared()
  }

  piles.map(pile => pile.value)
}

// Clearing may have left room for an unplaced ad. It gets any that no promised story needs.
fn topped_up(tonight: Edition, cleared: [Pile], promises: Promises, unplaced: [Ad]) -> AdPlan {
  proved require suit_pages(tonight, cleared)
  claim keeps_every_ad(tonight, cleared, result.piles)
  claim every ad: Ad {
    times_placed(result.piles, ad) + result.unplaced.map(each => each.ad).count_of(ad)
      == times_placed(cleared, ad) + unplaced.count_of(ad)
  }

  var piles = copy cleared, left_out = List<Ad>()
  for at, waiting in unplaced {
    invariant keeps_every_ad(tonight, cleared, piles)
    invariant every ad: Ad {
      times_placed(piles, ad) + left_out.count_of(ad)
        == times_placed(cleared, ad) + unplaced[..at].count_of(ad)
    }

    if not place_harmlessly(tonight, promises, edit piles, waiting) { left_out.push(waiting) }
  }

  AdPlan.of(tonight, piles, left_out)
}

fn place_harmlessly(tonight: Edition, promises: Promises, edit piles: [Pile], late: Ad) -> Bool {
  proved require suit_pages(tonight, piles)
  claim suit_pages(tonight, piles) and piles.first() == (old piles).first()
  claim every ad: Ad {
    times_placed(piles, ad) == times_placed(old piles, ad) + Int(result and late == ad)
  }

  booking = Frozen.of(Booking.of(tonight, late))
  for page in promised_pages(tonight, late).filter(page => page != 0) {
    taller = added(tonight, page, piles[page], booking) else continue
    harm = promises.harm(page, taller, _ => true)
    if harm > promises.harm(page, piles[page], _ => true) { continue }
    piles[page] = taller
    return true
  }

  false
}

// Takes ads off until the stories do as well as on an empty page, or no more can move. Steps are
// kept only as far as the last that did some good.
fn Search.cleared(edit self) -> Piles {
  proved require suit_pages(@tonight, thawed(@start))
  claim costs_no_ad(@tonight, thawed(@start), thawed(result))

  ideal = @wanted_harm(empty_pile(@tonight, @page))
  var piles = copy @start, best = copy @start, least = @wanted_harm(@start[@page])
  for may_cut in [false, true] {
    invariant costs_no_ad(@tonight, thawed(@start), thawed(piles))
    invariant costs_no_ad(@tonight, thawed(@start), thawed(best))

    @may_cut = may_cut
    @effort_left = @effort.work
    while @is_worse(least, ideal) {
      invariant costs_no_ad(@tonight, thawed(@start), thawed(piles))
      invariant costs_no_ad(@tonight, thawed(@start), thawed(best))

      piles = @step(piles) else break
      harm = @wanted_harm(piles[@page])
      if harm < least {
        best = piles
        least = harm
      }
    }
  }

  for page, edit pile in best {
    invariant costs_no_ad(@tonight, thawed(@start), thawed(best))

    if pile.ads == @start[page].ads { continue }
    neater = advertising.neatened(pile, page)
    prove every ad: Ad {
      times_booked(neater.bookings(), ad) == times_booked(pile.bookings(), ad)
    }

    proof replacing_a_pile(best, page, Frozen.of(neater))
    if @harm(page, neater) <= @harm(page, pile) { pile = Frozen.of(neater) }
  }

  best
}

fn Search.wanted_harm(edit self, pile: Pile) -> Harm {
  @effort_left -= makeup_effort * @promises.count_on(@page)
  @promises.harm(@page, pile, story => @wanted.has(story))
}

fn Search.harm(edit self, page: Size, pile: Pile) -> Harm {
  if @promises.count_on(page) == 0 { return Harm {} }
  key = (Int(page), pile.floors)
  if @harms.get(key) is some(known) { return known }
  @effort_left -= makeup_effort * @promises.count_on(page)
  harm = @promises.harm(page, pile, _ => true)
  @harms[key] = harm
  harm
}

// One promised story may be cut to get another into the paper, or for one that's owed room.
fn Search.is_worse(self, a: Harm, b: Harm) -> Bool {
  if @may_cut { (a.held, a.cramped, a.cuts) > (b.held, b.cramped, b.cuts) } else { a > b }
}

// Returns piles with less advertising on the page, by as few pushes as it can. The largest ad
// leaves first, or the smallest if that's at another story's cost.
fn Search.step(edit self, piles: Piles) -> Piles? {
  proved require suit_pages(@tonight, thawed(piles))
  claim if result is some(found) { costs_no_ad(@tonight, thawed(piles), thawed(found)) }

  @ceiling = piles[@page].area()
  bookings = hardest_first(@tonight, piles[@page].bookings())
  movable = bookings
    .filter(booking => @can_leave(@page, booking))
    .sorted_by(booking => if @may_cut { booking.ad.area() } else { -booking.ad.area() })
  for pushes in 0..=most_pushes {
    for leaving in movable {
      shuffle = Shuffle { piles: copy piles, homeless: [leaving], pushers: [] }
      emptier = @refilled(shuffle, @page, all_but(bookings, leaving)) else continue
      prove every each in all_but(bookings, leaving) { piles[@page].bookings().has(each) }
      prove spares_the_front(thawed(piles), thawed(emptier.piles))
      prove every ad: Ad { emptier.count_of(ad) == times_placed(thawed(piles), ad) }
      if @settled(emptier, pushes) is some(found) { return found }
    }
  }

  none
}

// Finds a page for every homeless ad.
fn Search.settled(edit self, take start: Shuffle, pushes: Int) -> Piles? {
  proved require start.is_sound(@tonight)
  claim if result is some(found) {
    suit_pages(@tonight, thawed(found))
      and spares_the_front(thawed((old start).piles), thawed(found))
  }

  claim if result is some(found) {
    every ad: Ad { times_placed(thawed(found), ad) == (old start).count_of(ad) }
  }

  var shuffle = start
  if shuffle.homeless.is_empty() { return shuffle.piles }
  booking = shuffle.homeless.remove(0)
  prove every ad: Ad {
    shuffle.count_of(ad) + Int(booking.ad == ad) == (old start).count_of(ad)
  }

  @effort_left -= shuffle.piles.size
  pages = @destinations(booking)
    .sorted_by(page => (page == @page, shuffle.piles[page].area() - @spare[page], -page))
  for page in pages {
    pile = @accepted(page, shuffle.piles[page], booking) else continue
    var next = copy shuffle
    next.piles[page] = Frozen.of(pile)
    proof replacing_a_pile(shuffle.piles, page, next.piles[page])
    prove is_way_in(@tonight, shuffle, booking, next)
    if @settled(next, pushes) is some(found) { return found }

    // If this was the wrong page, an ad that needs it can push this one out.
    break
  }

  if pushes == 0 { return none }
  shuffle.pushers.push(booking)
  for page in pages {
    for next in @ways_to_push(shuffle, page, booking) {
      if @settled(next, pushes - 1) is some(found) { return found }
    }
  }

  none
}

// The second shuffle has the first one's ads and this one too, with nothing new on the front.
spec fn is_way_in(tonight: Edition, before: Shuffle, booking: Booking, after: Shuffle) -> Bool {
  after.is_sound(tonight)
    and spares_the_front(thawed(before.piles), thawed(after.piles))
    and every ad: Ad {
      after.count_of(ad) == before.count_of(ad) + Int(booking.ad == ad)
    }
}

// Starts the page again with the new ad. Each of its old ads has a turn at going back on last.
fn Search.ways_to_push(
  edit self,
  shuffle: Shuffle,
  page: Size,
  booking: Frozen<Booking>,
) -> List<Shuffle> {
  proved require shuffle.is_sound(@tonight) and page != 0
  proved require is_on_its_page(@tonight, booking.ad, page) and names_its_rivals(@tonight, booking)
  claim every way in result { is_way_in(@tonight, shuffle, booking, way) }

  var ways = List<Shuffle>()
  if @accepted(page, empty_pile(@tonight, page), booking) is none { return ways }
  others = hardest_first(@tonight, shuffle.piles[page].bookings())
  for last in others.reversed() {
    order = [booking] + all_but(others, last) + [last]
    way = @refilled(shuffle, page, order) else continue
    prove every ad: Ad {
      times_booked(order, ad) == times_booked(others, ad) + Int(booking.ad == ad)
    }

    prove is_way_in(@tonight, shuffle, booking, way)
    if not ways.any(other => other.homeless == way.homeless) { ways.push(way) }
  }

  ways
}

// Piles these ads on the emptied page, in this order. Those that don't fit become homeless, and
// it's none if one of those can't leave.
fn Search.refilled(edit self, shuffle: Shuffle, page: Size, order: Bookings) -> Shuffle? {
  proved require shuffle.is_sound(@tonight) and page < shuffle.piles.size
  proved require every booking in order {
    is_on_its_page(@tonight, booking.ad, page) and names_its_rivals(@tonight, booking)
  }

  claim if result is some(next) { next.is_sound(@tonight) }

  // Only this page changes. Its old ads are gone, and each of `order` is on it or homeless.
  claim if result is some(next) {
    next.piles == shuffle.piles.with_item_at(page, next.piles[page])
      and every booking in next.piles[page].bookings() { order.has(booking) }
  }

  claim if result is some(next) {
    every ad: Ad {
      next.count_of(ad) + times_booked(shuffle.piles[page].bookings(), ad)
        == shuffle.count_of(ad) + times_booked(order, ad)
    }
  }

  @effort_left -= shuffle.piles.size
  var pile = empty_pile(@tonight, page), pushed_out = Bookings()
  for at, booking in order {
    invariant suits_page(@tonight, page, pile)
    invariant every each in pile.bookings() { order.has(each) }
    invariant every each in pushed_out { order.has(each) }
    invariant every ad: Ad {
      times_booked(pile.bookings(), ad) + times_booked(pushed_out, ad)
        == times_booked(order[..at], ad)
    }

    if @effort_left <= 0 { return none }
    if @accepted(page, pile, booking) is some(taller) {
      pile = taller
    } else if @can_leave(page, booking) and not shuffle.pushers.has(booking) {
      pushed_out.push(booking)
    } else {
      return none
    }
  }

  var next = Shuffle { ..shuffle, homeless: pushed_out + shuffle.homeless }
  next.piles[page] = Frozen.of(pile)
  next
}

// Returns the pile with one more ad, if that suits both the page and the stories promised it.
fn Search.accepted(edit self, page: Size, pile: Pile, booking: Frozen<Booking>) -> Pile? {
  proved require suits_page(@tonight, page, pile)
  proved require is_on_its_page(@tonight, booking.ad, page) and names_its_rivals(@tonight, booking)
  claim if result is some(taller) { suits_page(@tonight, page, taller) }
  claim if result is some(taller) {
    is_permutation(taller.bookings(), pile.bookings() + [booking])
  }

  if @effort_left <= 0 { return none }
  if page == @page and pile.area() + booking.ad.area() >= @ceiling { return none }
  @effort_left -= stacking_effort * pile.ads.size
  taller = try added(@tonight, page, pile, booking)
  if page == @page { return taller }
  before = @harm(page, @start[page])
  after = @harm(page, taller)

  // A story that's cramped already has nothing to spare.
  if before.cramped > 0 and after > before { return none }
  if @is_worse(after, before) { none } else { taller }
}

// No ad moves to the front page for a story's sake.
fn Search.destinations(self, booking: Booking) -> List<Int> {
  claim every page in result { page != 0 and is_on_its_page(@tonight, booking.ad, page) }

  promised_pages(@tonight, booking.ad).filter(page => page != 0)
}

fn Search.can_leave(self, page: Size, booking: Booking) -> Bool {
  @destinations(booking).any(other => other != page)
}

fn all_but(bookings: Bookings, booking: Frozen<Booking>) -> Bookings {
  claim every other in result { bookings.has(other) }
  claim every ad: Ad {
    times_booked(result, ad) + Int(booking.ad == ad) == times_booked(bookings, ad)
  }

  var others = copy bookings
  _ = others.remove(bookings.find(booking) else panic("it's one of them"))
  others
}

proof fn replacing_a_pile(piles: [Frozen<Pile>], page: Int, pile: Frozen<Pile>) {
  require 0 <= page < piles.size
  claim thawed(piles.with_item_at(page, pile)) == thawed(piles).with_item_at(page, pile.value)
  claim every ad: Ad {
    times_placed(thawed(piles.with_item_at(page, pile)), ad)
        + times_booked(piles[page].bookings(), ad)
      == times_placed(thawed(piles), ad) + times_booked(pile.bookings(), ad)
  }
}
