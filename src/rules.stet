// The rules that must always hold, in the terms that claims use. They're written from NOTES.md,
// and call none of the code that they judge.
import ./edition { Ad, Edition, Side, Story }
import ./pile { Booking, Pile, PlacedAd }
import ./plan { Plan }
import ./rect { Cell, Rect, times_covered }
import ./run { Part, Run }

// The outside edge is the left of a left-hand page, and the right of a right-hand one.
pub spec fn is_at_its_edge(ad: Ad, column: Int, page_columns: Int, side: Side) -> Bool {
  edge = ad.edge else return true
  if (edge == :outside) == (side == :left) {
    column == 0
  } else {
    column + ad.columns == page_columns
  }
}

pub spec fn keeps_edges(pile: Pile, side: Side) -> Bool {
  every placed in pile.ads {
    is_at_its_edge(placed.booking.ad, placed.rect.column, pile.columns, side)
  }
}

// Here and below, `page` is an index into the edition's pages.
pub spec fn side_at(page: Int) -> Side {
  if page % 2 == 0 { :right } else { :left }
}

pub spec fn is_on_its_page(tonight: Edition, ad: Ad, page: Int) -> Bool {
  0 <= page < tonight.pages.size
    and (if ad.page is some(number) { number == page + 1 })
    and (if ad.section is not none { ad.section == tonight.pages[page].section })
    and (if ad.side is some(side) { side == side_at(page) })
}

pub spec fn names_its_rivals(tonight: Edition, booking: Booking) -> Bool {
  client = booking.ad.advertiser else booking.ad.name
  every group in tonight.rivals {
    every name in group {
      if group.has(client) and name != client { booking.rivals.has(name) }
    }
  }
}

pub spec fn booked_area(bookings: [Frozen<Booking>]) -> Int {
  bookings.sum(booking => booking.ad.columns * booking.ad.lines)
}

pub spec fn keeps_rivals_apart(tonight: Edition, pile: Pile) -> Bool {
  clients = pile.ads.map(placed => placed.booking.ad.advertiser else placed.booking.ad.name)
  every group in tonight.rivals {
    every one in clients {
      every other in clients {
        if group.has(one) and group.has(other) { one == other }
      }
    }
  }
}

// The pile has the page's measures, is within its ad limit, and keeps every ad's promises.
pub spec fn suits_page(tonight: Edition, page: Int, pile: Pile) -> Bool {
  booked = booked_area(pile.bookings())
  0 <= page < tonight.pages.size
    and pile.columns == tonight.grid.columns
    and pile.lines == tonight.grid.lines
    and pile.flag == tonight.pages[page].flag
    and (booked == 0
      or 100 * booked <= tonight.pages[page].ad_limit * (pile.columns * (pile.lines - pile.flag)))
    and keeps_edges(pile, side_at(page))
    and every booking in pile.bookings() {
      is_on_its_page(tonight, booking.ad, page) and names_its_rivals(tonight, booking)
    }
}

pub spec fn suit_pages(tonight: Edition, piles: [Pile]) -> Bool {
  piles.size == tonight.pages.size and every page, pile in piles { suits_page(tonight, page, pile) }
}

pub spec fn times_booked(bookings: [Frozen<Booking>], ad: Ad) -> Int {
  bookings.count(booking => booking.ad == ad)
}

pub spec fn times_placed(piles: [Pile], ad: Ad) -> Int {
  piles.sum(pile => times_booked(pile.bookings(), ad))
}

// The same ads run as before, each on a page that suits it, and none has moved to the front.
pub spec fn costs_no_ad(tonight: Edition, before: [Pile], after: [Pile]) -> Bool {
  suit_pages(tonight, after)
    and spares_the_front(before, after)
    and every ad: Ad { times_placed(after, ad) == times_placed(before, ad) }
}

// The same, except that more ads may run than before.
pub spec fn keeps_every_ad(tonight: Edition, before: [Pile], after: [Pile]) -> Bool {
  suit_pages(tonight, after)
    and spares_the_front(before, after)
    and every ad: Ad { times_placed(after, ad) >= times_placed(before, ad) }
}

// Every ad that ran is still on its page, in the same rectangle.
pub spec fn moves_no_ad(before: [Pile], after: [Pile]) -> Bool {
  before.size == after.size and every page, pile in before {
    every placed in pile.ads { after[page].ads.has(placed) }
  }
}

pub spec fn spares_the_front(before: [Pile], after: [Pile]) -> Bool {
  if before.size > 0 and after.size > 0 {
    every booking in after[0].bookings() { before[0].bookings().has(booking) }
  }
}

// A story starts on the page that it was promised. Any other part is in its section, if it has one.
pub spec fn may_run_on(tonight: Edition, story: Story, page: Int, is_start: Bool) -> Bool {
  if not 0 <= page < tonight.pages.size { return false }
  if is_start and story.page is some(number) { return number == page + 1 }
  story.section is none or story.section == tonight.pages[page].section
}

// Each part is on a page that it may be. Only the first has a picture, which is the story's own.
pub spec fn runs_as_asked(tonight: Edition, run: Run) -> Bool {
  every index, part in run.parts {
    may_run_on(tonight, run.story, part.page - 1, index == 0)
      and (part.block.picture is none or (index == 0 and part.block.picture == run.story.picture))
  }
}

pub spec fn accounts_for_stories(tonight: Edition, runs: [Run]) -> Bool {
  runs.size == tonight.stories.size and every index, run in runs {
    run.story == tonight.stories[index] and runs_as_asked(tonight, run)
  }
}

// A part's lines are the story's own, and don't count its headline, a jump or any lines to add.
pub spec fn has_no_scrap(run: Run) -> Bool {
  every index in 1..run.parts.size { run.parts[index].lines >= 15 }
}

pub spec fn stories_on(runs: [Run], number: Int, cell: Cell) -> Int {
  runs.sum(run => run.times_on(number, cell))
}

// Each cell below the flag has one ad, one story or open space, and nothing is anywhere else.
pub spec fn is_covered_once(pile: Pile, runs: [Run], open: [Rect], page: Int) -> Bool {
  every cell: Cell {
    pile.ads.count(placed => placed.rect.has(cell))
        + stories_on(runs, page + 1, cell)
        + times_covered(open, cell)
      == Int(0 <= cell.column < pile.columns and pile.flag <= cell.line < pile.lines)
  }
}

// Whatever the other plan has on the page with this number, this one has in the same place.
pub spec fn has_all_of(plan: Plan, other: Plan, number: Int) -> Bool {
  1 <= number <= plan.piles.size
    and number <= other.piles.size
    and plan.piles[number - 1].flag == other.piles[number - 1].flag
    and (every placed in other.piles[number - 1].ads { has_ad(plan.piles[number - 1], placed) })
    and every run in other.runs {
      every part in run.parts {
        if part.page == number { has_part(plan.runs, run.story.slug, part) }
      }
    }
}

pub spec fn has_ad(pile: Pile, placed: PlacedAd) -> Bool {
  any each in pile.ads {
    each.booking.ad.name == placed.booking.ad.name and each.rect == placed.rect
  }
}

// The number of lines in the part may differ.
pub spec fn has_part(runs: [Run], slug: Str, part: Part) -> Bool {
  any run in runs {
    run.story.slug == slug and any each in run.parts {
      each.page == part.page
        and each.block == part.block
        and each.continued_from == part.continued_from
        and each.continued_on == part.continued_on
    }
  }
}
