import ./edition { Measure }
import ./pile { Pile }

fn story_of(lines: Int) -> Candidate {
  Candidate { story: 0, priority: 3, weight: 1, length: lines, lines }
}

// Lists the story's fits on an inside page that has no ads, cheapest first.
fn fits(story: Candidate, lines: Measure = 100) -> List<Fit> {
  page = PageShape { columns: 4, lines, column_width: 14, is_front: false }
  slot = Slot { column: 0, line: 0, columns: 4 }
  var found = List<Fit>()
  each_fit(page, Hole.above(Pile(4, lines, 0)), slot, story, false, [], fit => found.push(fit))
  found.sorted_by(fit => fit.cost)
}

test "the best block is one that the story fills exactly" {
  expect fits(story_of(each(60, 90, 200)))[0].cost == 0
  expect fits(story_of(90))[0].block.room() == 90
}

test "a story that would lose over half is held, unless it must run" {
  // The whole page has room for 384 lines.
  expect not fits(story_of(768)).is_empty()
  expect fits(story_of(769)).is_empty()
  expect fits(Candidate { ..story_of(769), must_run: true })[0].block.room() == 384
  expect not fits(Candidate { ..story_of(769), later_room: 400 }).is_empty()
}

test "a picture keeps its size, and is only dropped with leave" {
  story = Candidate { ..story_of(90), picture: Picture { columns: 3, lines: 30 } }
  expect fits(story).all(fit => fit.block.picture == story.picture and fit.block.rect.columns >= 3)
  expect fits(story, lines: 33).is_empty()
  expect fits(Candidate { ..story, may_drop_picture: true }, lines: 33)[0].block.picture is none
  expect fits(Candidate { ..story, may_drop_picture: true })[0].block.picture == story.picture
}

test "a story of one line still finds a block" { expect not fits(story_of(1)).is_empty() }

test "a caption's worth of text can carry a picture across the page" {
  expect not fits(Candidate { ..story_of(2), picture: Picture { columns: 4, lines: 30 } })
    .is_empty()
}

type Length = Int where 1 <= it <= 900
type Across = Int where 1 <= it <= 5
type Down = Int where 1 <= it <= 110

test "every block is on the page, with no stub of a leg and little to add" (
  length: Length,
  size: (Across, Down)?,
  later_room: u8,
) {
  picture = size.map(((columns, lines)) => Picture { columns, lines })
  for fit in fits(Candidate { ..story_of(length), picture, later_room }) {
    legs = fit.block.legs()
    expect legs.sum(leg => leg.lines) == fit.block.room()
    expect legs.all(leg => leg.lines >= 3 and leg.bottom() <= 100 and leg.right() <= 4)
    expect fit.block.room() - length <= length / 5 + 4 + 3 * (picture?.columns else 1)
  }
}
