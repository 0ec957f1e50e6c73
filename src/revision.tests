// Whole editions are generated and revised, and held against the rules in NOTES.md.
import ./desk
import ./overview
import ./plan { lay_out }
import ./report
import ./samples { SomeEdition, build, tight_nights }

// Any of the writers may have done as told, by the bits of `obeying`.
fn expect_nothing_moves(kept: Kept, obeying: u8) {
  same = revise(kept.edition, kept)
  expect report.revision_report(kept.edition, same, kept)
    == report.desk_report(kept.edition, kept.plan) + "\nPages to make up again: none\n"
  expect overview.overview_sheet(kept.edition, same, 40)
    == overview.overview_sheet(kept.edition, kept.plan, 40)

  var tonight = kept.edition
  obeys = List.filled_by(tonight.stories.size, index => {
    ((obeying >> (index % 8)) & 1) == 1 and not kept.plan.runs[index].is_held()
  })

  for index, run in kept.plan.runs {
    if obeys[index] {
      tonight.stories[index].lines = run.story.lines - run.trimmed + run.added
    }
  }

  plan = revise(tonight, kept)
  expect desk.places(plan) == desk.places(kept.plan)
  for index, run in plan.runs { expect not obeys[index] or report.instruction(run) == "fits" }
}

test "nothing moves if the edition is unchanged, or writers have done as told" (
  sample: SomeEdition,
  obeying: u8,
) {
  tonight = build(sample)
  expect_nothing_moves(Kept { edition: tonight, plan: lay_out(tonight) }, obeying)
}

test "nothing moves on a tight night, when all the writers have done as told" {
  for tonight in tight_nights() {
    expect_nothing_moves(Kept { edition: tonight, plan: lay_out(tonight) }, 255)
  }
}
