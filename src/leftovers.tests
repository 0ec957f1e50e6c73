const inside = PageShape { columns: 4, lines: 100, column_width: 14, is_front: false }

// A shallow band, with two strips hanging from its middle.
const tee: List<Rect> = [
  Rect { column: 0, line: 0, columns: 4, lines: 4 },
  Rect { column: 2, line: 4, columns: 1, lines: 16 },
  Rect { column: 1, line: 4, columns: 1, lines: 16 },
]

fn story_of(story: Int, lines: Int) -> Candidate {
  Candidate { story, priority: 3, weight: 1, length: lines, lines }
}

test "pieces of open space are joined, across and down" {
  expect largest_spaces(tee).sorted_by(space => space.column)
    == [tee[0], Rect { column: 1, line: 0, columns: 2, lines: 20 }]
}

test "stories take the space in turn, if they fit whole" {
  made = fill(inside, tee, [story_of(0, 35), story_of(1, 20), story_of(2, 9), story_of(3, 8)])
  expect made.blocks.map(each => (each.story, each.block.room())) == [(1, 20), (3, 8)]
  expect made.open.sum(rect => rect.area()) == 8
}

test "a promised story is cut to fit" {
  promised = Candidate { ..story_of(0, 35), is_promised: true, is_due: true, must_run: true }
  expect fill(inside, tee, [promised]).blocks.map(each => each.block.room()) == [34]
}
