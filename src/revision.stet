// Revises a kept plan to suit tonight's edition.
import ./audit
import ./edition { Edition }
import ./keeping
import ./late_ads
import ./late_news
import ./plan { Plan }
import ./plan_file { Kept }

pub fn revise(tonight: Edition, kept: Kept) -> Plan {
  plan = proposed(tonight, kept)
  if audit.find_fault(tonight, plan) is some(fault) {
    panic("the revision is unsound: {fault.message}")
  }

  plan
}

fn proposed(tonight: Edition, kept: Kept) -> Plan {
  var board = keeping.what_is_kept(tonight, kept)
  _ = late_ads.place_ads(edit board, kept)

  // A story that's ousted may leave room for an ad that had found none.
  loop {
    late_news.place_stories(edit board, kept)
    if not late_ads.place_ads(edit board, kept) { break }
  }

  board.tidy_open_space(kept.plan.open)
  board.plan()
}
