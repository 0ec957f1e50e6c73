// The pages that have gone to press, and what they rule out. Every page here is given by its
// number, and not by its index.
import ./audit
import ./changes
import ./edition { Edition }
import ./plan { Plan }
import ./plan_file { Kept }
import ./run { Run }

// Pages are closed for one run of the program, so these aren't saved.
pub data ClosedPages { numbers: Set<Int> = Set() }

pub fn ClosedPages.has(self, number: Int) -> Bool { @numbers.has(number) }

// Says whether the story has to keep its block on this page, for a closed page's sake.
pub fn ClosedPages.pins(self, run: Run, number: Int) -> Bool {
  @first_to_pin(run, number) is not none
}

// If the story were ousted from this page, it would lose its later parts too, and the jump line
// before them. Returns the first closed page that this would change.
fn ClosedPages.first_to_pin(self, run: Run, number: Int) -> Int? {
  run.parts.first_where(
    part => (part.continued_on else part.page) >= number and @has(part.page)
  )?.page
}

// The revision can't be made with this page left as it is.
pub data PageClosed { number: Int }

// Returns the lowest closed page that rules this plan out.
pub fn ClosedPages.first_in_the_way(self, tonight: Edition, plan: Plan, kept: Kept) -> Int? {
  if @numbers.is_empty() { return none }
  (@changed(plan, kept) + @pinning_owed_blocks(tonight, plan, kept)).min()
}

pub fn ClosedPages.changed(self, plan: Plan, kept: Kept) -> List<Int> {
  @numbers.keys().filter(number => changes.differs(plan, kept, number))
}

// Lists the closed pages that pin a block which rule 7 or 10 of NOTES.md gives to a held story.
fn ClosedPages.pinning_owed_blocks(self, tonight: Edition, plan: Plan, kept: Kept) -> List<Int> {
  // If one of these is held, its own closed page has changed, and no other is to blame.
  went_to_press = Set.of(kept.plan.runs.filter(run => @pins(run, 1)).map(run => run.story.slug))

  held = plan.runs
    .filter(run => run.is_held() and run.story.is_essential())
    .map(run => run.story)
    .filter(story => not went_to_press.has(story.slug))
  var numbers = List<Int>()
  for run in plan.runs {
    for part in run.parts {
      number = @first_to_pin(run, part.page) else continue
      is_owed = held.any(story => {
        audit.breaks_promise(story, run.story, part)
          or audit.favors_lesser(tonight, story, run.story, part)
      })

      if is_owed { numbers.push(number) }
    }
  }

  numbers
}
