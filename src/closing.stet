// Says whether a revision has left alone the pages that have gone to press.
import ./changes
import ./plan { Plan }
import ./plan_file { Kept }

// The revision can't be made with this page left as it is.
pub data PageClosed { number: Int }

// Fails with the lowest closed page that's in the way.
pub fn check(plan: Plan, kept: Kept) {
  in_the_way = kept.closed.keys().filter(number => changes.differs(plan, kept, number))
  if in_the_way.min() is some(number) { fail PageClosed { number } }
}
