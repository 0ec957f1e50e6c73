// Revises a kept plan to suit tonight's edition.
import ./audit
import ./edition { Edition }
import ./keeping
import ./late_news
import ./plan { Plan }
import ./plan_file { Kept }

pub fn revise(tonight: Edition, kept: Kept) -> Plan {
  plan = proposed(tonight, kept)
  if audit.find_fault(tonight, plan) is some(fault) {
    panic("the revision is unsound: {fault.message}")
  }

  plan
}

fn proposed(tonight: Edition, kept: Kept) -> Plan {
  var board = keeping.what_is_kept(tonight, kept)
  late_news.place_stories(edit board, kept)
  board.tidy_open_space(kept.plan.open)
  board.plan()
}
