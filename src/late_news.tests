import ./desk { kept_with, paper, places }
import ./edition { Depth, Measure, Page, Story }
import ./revision { revise }

// Each page is one column of 60 lines, less its flag.
fn narrow(flags: [Depth], stories: List<Story>) -> Edition {
  Edition { ..paper(1, 1), pages: flags.map(flag => Page { flag }), stories }
}

// Revises a plan that had these pages, and nothing on them.
fn placed_afresh(flags: [Depth], stories: List<Story>) -> List<Text> {
  places(revise(narrow(flags, stories), kept_with(narrow(flags, []), [])))
}

fn fire(lines: Measure) -> Story { Story { slug: "FIRE", lines } }

test "a new story takes the first space that holds all of it, with no lead's headline" {
  expect placed_afresh([30, 0, 0], [fire(56)]) == ["FIRE 2 1 1-60"]
}

test "a new story that fits nowhere whole is trimmed, or continued in as few blocks as it can" {
  expect placed_afresh([30, 0], [fire(70)]) == ["FIRE 2 1 1-60"]
  expect placed_afresh([30, 0], [fire(71)]) == ["FIRE 1 1 31-60", "FIRE 2 1 1-49"]
  expect placed_afresh([40, 0, 40, 0], [fire(112)]) == ["FIRE 2 1 1-60", "FIRE 4 1 1-60"]
}

test "a new story that would lose over half is held, unless it's promised or has priority 1" {
  expect placed_afresh([0], [fire(112)]) == ["FIRE 1 1 1-60"]
  expect placed_afresh([0], [fire(113)]) == []
  expect placed_afresh(
    [0],
    [each(Story { ..fire(113), page: 1 }, Story { ..fire(113), priority: 1 })],
  ) == ["FIRE 1 1 1-60"]
}

test "a new story keeps its picture if it can go on elsewhere, and drops it sooner than be held" {
  story = Story { ..fire(56), picture: Picture { columns: 1, lines: 30 } }
  expect placed_afresh([0, 0], [story]) == ["FIRE 1 1 1-60", "FIRE 2 1 1-34"]

  run = revise(narrow([0], [story]), kept_with(narrow([0], []), [])).runs[0]
  expect run.trimmed == 0 and run.parts[0].block.picture is none
}

test "a promised story has the first call on open space, and then the more important" {
  vote = Story { slug: "VOTE", lines: 56, priority: 2 }
  expect placed_afresh([0], [fire(56), vote]) == ["VOTE 1 1 1-60"]
  expect placed_afresh([0], [vote, Story { ..fire(56), page: 1 }]) == ["FIRE 1 1 1-60"]
}

test "a kept story's end goes on in open space once it has 15 lines" {
  kept = kept_with(narrow([0, 0, 0], [fire(56)]), ["FIRE 2 1 1-60"])
  expect places(revise(narrow([0, 0, 0], [fire(70)]), kept)) == ["FIRE 2 1 1-60"]
  expect places(revise(narrow([0, 0, 0], [fire(71)]), kept)) == ["FIRE 2 1 1-60", "FIRE 3 1 1-19"]
}

test "a held story isn't offered a page again until one of the two has changed" {
  kept = kept_with(narrow([1], [fire(70)]), [])
  expect places(revise(narrow([1], [fire(70), Story { slug: "CUP", lines: 9, page: 2 }]), kept))
    == []
  expect places(revise(narrow([1], [fire(69)]), kept)) == ["FIRE 1 1 2-60"]
  expect places(revise(narrow([0], [fire(70)]), kept)) == ["FIRE 1 1 1-60"]
}

test "a held story takes the space of one that has left the edition" {
  kept = kept_with(narrow([0], [fire(56), Story { slug: "CUP", lines: 56 }]), ["CUP 1 1 1-60"])
  expect places(revise(narrow([0], [fire(56)]), kept)) == ["FIRE 1 1 1-60"]
}
