// Revises a kept plan to suit tonight's edition. keeping.stet puts back what may stay,
// late_ads.stet and late_news.stet place the rest around it, and closing.stet says whether closed
// pages allow it.
import ./audit
import ./board { Board }
import ./closing { ClosedPages, PageClosed }
import ./edition { Ad, Edition }
import ./keeping
import ./late_ads
import ./late_news
import ./plan { Plan }
import ./plan_file { Kept }
import ./rules

pub fn revise(tonight: Edition, kept: Kept, closed: ClosedPages = ClosedPages {}) -> Plan {
  claim if succeeds {
    result == proposed(tonight, kept, closed) or result == proposed(tonight, kept, ClosedPages {})
  }

  // A closed page has all that it had, and nothing else. With none closed, nothing is refused.
  claim if succeeds {
    every number in closed.numbers {
      if 1 <= number <= kept.plan.piles.size {
        rules.has_all_of(result, kept.plan, number) and rules.has_all_of(kept.plan, result, number)
      }
    }
  }

  claim if closed.numbers.is_empty() { succeeds }

  // No revision gets out unless it has passed the audit.
  claim if succeeds { audit.find_fault(tonight, result) is none }

  var plan = proposed(tonight, kept, closed)
  if closed.first_in_the_way(tonight, plan, kept) is some(number) {
    // With every page open, a story that's placed again may get its old block back.
    plan = proposed(tonight, kept, ClosedPages {})
    if not closed.changed(plan, kept).is_empty() { fail PageClosed { number } }
  }

  if audit.find_fault(tonight, plan) is some(fault) {
    panic("the revision is unsound: {fault.message}")
  }

  plan
}

// These claims hold whatever the kept plan is, and none of them rests on an audit.
fn proposed(tonight: Edition, kept: Kept, closed: ClosedPages) -> Plan {
  claim every ad: Ad {
    rules.times_placed(result.piles, ad) + result.unplaced.count(each => each.ad == ad)
      == tonight.ads.count_of(ad)
  }

  claim rules.suit_pages(tonight, result.piles)
  claim every pile in result.piles { rules.keeps_rivals_apart(tonight, pile) }
  claim rules.moves_no_ad(keeping.what_is_kept(tonight, kept, closed).piles, result.piles)
  claim rules.accounts_for_stories(tonight, result.runs)
  claim every run in result.runs { rules.has_no_scrap(run) }
  claim result.open.size == result.piles.size and every page, pile in result.piles {
    rules.is_covered_once(pile, result.runs, result.open[page], page)
  }

  var start = keeping.what_is_kept(tonight, kept, closed)
  spec kept_only = start
  var board = filled(start, kept, closed)

  // A picture that's dropped anyway mustn't cost its story room, so all is placed again without it.
  loop {
    invariant start.has_ads_of(kept_only) and board.follows(kept_only)

    losers = newly_dropped(start, board)
    if losers.is_empty() { break }
    start.set_pictures_aside(losers)
    again = filled(start, kept, closed)
    if losers.all(index => again.runs[index] == board.runs[index]) { break }
    board = again
  }

  board.tidy_open_space(kept.plan.open)
  board.plan()
}

// Places the rest around what's kept.
fn filled(start: Board, kept: Kept, closed: ClosedPages) -> Board {
  claim result.follows(start)

  var board = copy start
  _ = late_ads.place_ads(edit board, kept, closed)

  // A story that's ousted may leave room for an ad that had found none.
  loop {
    invariant board.follows(start)

    late_news.place_stories(edit board, kept, closed)
    if not late_ads.place_ads(edit board, kept, closed) { return board }
  }
}

// Lists the stories that may oust others, and have a new start that was tried with a picture but
// runs without it.
fn newly_dropped(start: Board, board: Board) -> List<Int> {
  List.filled_by(board.runs.size, index => index).filter(index => {
    run = board.runs[index]
    run.story.is_essential()
      and run.has_dropped_picture()
      and board.picture_to_place(index) is not none
      and run.parts[0].block != start.runs[index].parts.first()?.block
  })
}
