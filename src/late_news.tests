import ./desk { kept_with, narrow, places }
import ./edition { Depth, Measure, Story }
import ./revision { revise }

// Revises a plan that had these pages, and nothing on them.
fn placed_afresh(flags: [Depth], stories: List<Story>) -> List<Text> {
  places(revise(narrow(flags, stories), kept_with(narrow(flags, []), [])))
}

fn fire(lines: Measure) -> Story { Story { slug: "FIRE", lines } }

test "a new story takes the first space that holds all of it, with no lead's headline" {
  expect placed_afresh([30, 0, 0], [fire(56)]) == ["FIRE 2 1 1-60"]
}

test "a new story that fits nowhere whole is trimmed, or continued in as few blocks as it can" {
  expect placed_afresh([30, 0], [fire(70)]) == ["FIRE 2 1 1-60"]
  expect placed_afresh([30, 0], [fire(71)]) == ["FIRE 1 1 31-60", "FIRE 2 1 1-49"]
  expect placed_afresh([40, 0, 40, 0], [fire(112)]) == ["FIRE 2 1 1-60", "FIRE 4 1 1-60"]
}

test "a new story that would lose over half is held, unless it's promised or has priority 1" {
  expect placed_afresh([0], [fire(112)]) == ["FIRE 1 1 1-60"]
  expect placed_afresh([0], [fire(113)]) == []
  expect placed_afresh(
    [0],
    [each(Story { ..fire(113), page: 1 }, Story { ..fire(113), priority: 1 })],
  ) == ["FIRE 1 1 1-60"]
}

test "a new story keeps its picture if it can go on elsewhere, and drops it sooner than be held" {
  story = Story { ..fire(56), picture: Picture { columns: 1, lines: 30 } }
  expect placed_afresh([0, 0], [story]) == ["FIRE 1 1 1-60", "FIRE 2 1 1-34"]

  run = revise(narrow([0], [story]), kept_with(narrow([0], []), [])).runs[0]
  expect run.trimmed == 0 and run.parts[0].block.picture is none
}

test "a promised story has the first call on open space, and then the more important" {
  vote = Story { slug: "VOTE", lines: 56, priority: 2 }
  expect placed_afresh([0], [fire(56), vote]) == ["VOTE 1 1 1-60"]
  expect placed_afresh([0], [vote, Story { ..fire(56), page: 1 }]) == ["FIRE 1 1 1-60"]
}

test "a kept story's end goes on in open space once it has 15 lines" {
  kept = kept_with(narrow([0, 0, 0], [fire(56)]), ["FIRE 2 1 1-60"])
  expect places(revise(narrow([0, 0, 0], [fire(70)]), kept)) == ["FIRE 2 1 1-60"]
  expect places(revise(narrow([0, 0, 0], [fire(71)]), kept)) == ["FIRE 2 1 1-60", "FIRE 3 1 1-19"]
}

test "a kept continuation of just 15 lines stays the last, even if a page is added" {
  line = each(42, 43)
  kept = kept_with(narrow([0, 0], [fire(110)]), ["FIRE 1 1 1-60", "FIRE 2 1 {line}-60"])
  expect revise(narrow([0, 0, 0], [fire(110)]), kept).runs[0].parts.map(part => part.lines)
    == if line == 43 { [55, 15][..] } else { [55, 15, 40][..] }
}

test "a held story isn't offered a page again until one of the two has changed" {
  kept = kept_with(narrow([1], [fire(70)]), [])
  expect places(revise(narrow([1], [fire(70), Story { slug: "CUP", lines: 9, page: 2 }]), kept))
    == []
  expect places(revise(narrow([1], [fire(69)]), kept)) == ["FIRE 1 1 2-60"]
  expect places(revise(narrow([0], [fire(70)]), kept)) == ["FIRE 1 1 1-60"]
}

test "an end isn't offered a page again for taking out its story's dropped picture" {
  story = Story { ..fire(71), picture: Picture { columns: 2, lines: 5 } }
  kept = kept_with(narrow([0, 0], [story]), ["FIRE 1 1 1-60"], has_pictures: false)
  expect places(revise(narrow([0, 0], [fire(71)]), kept)) == ["FIRE 1 1 1-60"]
  expect places(revise(narrow([0, 0], [fire(72)]), kept)) == ["FIRE 1 1 1-60", "FIRE 2 1 1-20"]
}

test "a held story takes the space of one that has left the edition" {
  kept = kept_with(narrow([0], [fire(56), Story { slug: "CUP", lines: 56 }]), ["CUP 1 1 1-60"])
  expect places(revise(narrow([0], [fire(56)]), kept)) == ["FIRE 1 1 1-60"]
}

fn brief(priority: Measure) -> Story { Story { slug: "B{priority}", lines: 17, priority } }

// Revises a plan with these stories in these places, for one more story.
fn with_one_more(earlier: Edition, kept: [Text], story: Story) -> List<Text> {
  places(
    revise(Edition { ..earlier, stories: earlier.stories + [story] }, kept_with(earlier, kept))
  )
}

const three_briefs: List<Text> = ["B2 1 1 1-20", "B3 1 1 21-40", "B4 1 1 41-60"]

test "the least important stories are ousted first, and no more than it takes" {
  earlier = narrow([0], [brief(2), brief(3), brief(4)])
  story = each(Story { ..fire(17), priority: 1 }, Story { ..fire(17), priority: 5, page: 1 })
  expect with_one_more(earlier, three_briefs, story)
    == ["B2 1 1 1-20", "B3 1 1 21-40", "FIRE 1 1 41-60"]
  expect with_one_more(earlier, three_briefs, Story { ..story, lines: 37 })
    == ["B2 1 1 1-20", "FIRE 1 1 21-60"]
  expect with_one_more(earlier, three_briefs, Story { ..story, lines: 200 }) == ["FIRE 1 1 1-60"]
  expect with_one_more(earlier, three_briefs, Story { ..fire(17), priority: 2 }) == three_briefs
}

test "a lesser story stays if a more important one has to go anyway, and leaves room enough" {
  earlier = narrow([0], [brief(4), Story { ..brief(3), lines: 37 }])
  expect with_one_more(earlier, ["B4 1 1 1-20", "B3 1 1 21-60"], Story { ..fire(37), priority: 1 })
    == ["B4 1 1 1-20", "FIRE 1 1 21-60"]
}

test "a story that keeps half its lines in open space ousts nothing" {
  earlier = narrow([0], [Story { ..brief(4), lines: 37 }])
  story = each(Story { ..fire(34), priority: 1 }, Story { ..fire(34), page: 1 })
  expect with_one_more(earlier, ["B4 1 1 1-40"], story) == ["B4 1 1 1-40", "FIRE 1 1 41-60"]
  expect with_one_more(earlier, ["B4 1 1 1-40"], Story { ..story, lines: 35 })
    == ["B4 1 1 39-60", "FIRE 1 1 1-38"]
}

test "a kept story ousts nothing, however much it grows" {
  earlier = narrow([0], [Story { ..brief(1), page: 1 }, brief(3), brief(4)])
  kept = kept_with(earlier, ["B1 1 1 1-20"] + three_briefs[1..])
  var tonight = earlier
  tonight.stories[0].lines = 500
  expect places(revise(tonight, kept)) == places(kept.plan)
}

test "a priority 1 story ousts no other, and no promised one" {
  earlier = narrow([20], [brief(1), Story { ..brief(5), page: 1 }])
  kept: List<Text> = ["B1 1 1 21-40", "B5 1 1 41-60"]
  expect with_one_more(earlier, kept, Story { ..fire(17), priority: 1 }) == kept
}

test "an ousted story is placed like a new one, and may oust another in turn" {
  earlier = narrow([40, 40], [brief(1), brief(4)])
  expect with_one_more(earlier, ["B1 1 1 41-60", "B4 2 1 41-60"], Story { ..fire(17), page: 1 })
    == ["B1 2 1 41-60", "FIRE 1 1 41-60"]
}

test "a story that loses a continuation keeps its earlier parts, and may go on elsewhere" {
  earlier = narrow([40, 40, 40], [Story { slug: "CUP", lines: 33, page: 1 }])
  expect with_one_more(earlier, ["CUP 1 1 41-60", "CUP 2 1 41-60"], Story { ..fire(17), page: 2 })
    == ["CUP 1 1 41-60", "CUP 3 1 41-60", "FIRE 2 1 41-60"]
}

test "a promised story that's only cut doesn't get a priority 1 story held" {
  earlier = narrow([10], [brief(1), brief(4)])
  kept: List<Text> = ["B1 1 1 11-30", "B4 1 1 31-50"]
  story = Story { ..fire(46), page: 1, section: "Notices" }
  expect with_one_more(earlier, kept, story) == ["B1 1 1 11-30", "FIRE 1 1 31-60"]
  expect with_one_more(narrow([10, 40], earlier.stories), kept, story)
    == ["B1 2 1 41-60", "FIRE 1 1 11-60"]
}

test "a story that was held, and is unchanged, only ousts another if a rule requires it" {
  lines = each(17, 18)
  story = each(Story { ..fire(lines), priority: 1 }, Story { ..fire(lines), page: 1 })
  kept = kept_with(narrow([40], [story, Story { ..brief(4), page: 1 }]), ["B4 1 1 41-60"])
  expect places(revise(narrow([40], [story, brief(4)]), kept))
    == [if lines == 17 { "FIRE 1 1 41-60" } else { "B4 1 1 41-60" }]
}

test "new stories that were promised one page are cut to share it, but a kept one isn't" {
  (first, second) = (Story { ..fire(56), page: 1 }, Story { ..brief(4), page: 1 })
  expect placed_afresh([0], [first, second]) == ["FIRE 1 1 16-60", "B4 1 1 1-15"]
  expect with_one_more(narrow([0], [first]), ["FIRE 1 1 1-60"], second) == ["FIRE 1 1 1-60"]
}
