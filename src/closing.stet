// Says whether a revision has left alone the pages that have gone to press.
import ./audit
import ./changes
import ./edition { Edition }
import ./plan { Plan }
import ./plan_file { Kept }

// The revision can't be made with this page left as it is.
pub data PageClosed { number: Int }

// Returns the number of the lowest closed page that rules this plan out.
pub fn page_in_the_way(tonight: Edition, plan: Plan, kept: Kept) -> Int? {
  if kept.closed.is_empty() { return none }
  (changed_pages(plan, kept) + pinning_owed_blocks(tonight, plan, kept)).min()
}

pub fn changed_pages(plan: Plan, kept: Kept) -> List<Int> {
  kept.closed.keys().filter(number => changes.differs(plan, kept, number))
}

// Lists the closed pages that pin a block which rule 7 or 10 of NOTES.md gives to a held story.
fn pinning_owed_blocks(tonight: Edition, plan: Plan, kept: Kept) -> List<Int> {
  // If one of these is held, its own closed page has changed, and no other is to blame.
  went_to_press = Set.of(
    kept.plan.runs.filter(run => kept.pinned_by(run, 0) is not none).map(run => run.story.slug)
  )

  held = plan.runs
    .filter(run => run.is_held() and run.story.is_essential())
    .map(run => run.story)
    .filter(story => not went_to_press.has(story.slug))
  var numbers = List<Int>()
  for run in plan.runs {
    for part in run.parts {
      number = kept.pinned_by(run, part.page - 1) else continue
      is_owed = held.any(story => {
        audit.breaks_promise(story, run.story, part)
          or audit.favors_lesser(tonight, story, run.story, part)
      })

      if is_owed { numbers.push(number) }
    }
  }

  numbers
}
