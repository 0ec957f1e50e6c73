import ./rect { Rect }

fn block_with(room: Int) -> Block {
  rect = Rect { column: 0, line: 0, columns: 1, lines: room + 3 }
  Block { rect, headline_lines: 3, picture: none }
}

// Runs a story of 100 lines through blocks with these rooms, on pages 1, 3, 5 and so on.
fn run_through(rooms: [Int]) -> Run {
  var run = Run(Story { slug: "S", lines: 100 })
  for index, room in rooms { run.extend(2 * index + 1, block_with(room)) }
  run
}

fn account(run: Run) -> (Int, Int, Int) { (run.placed(), run.trimmed, run.added) }

test "a story is held, trimmed, exact or short" {
  expect account(run_through([])) == (0, 100, 0)
  expect account(run_through([99])) == (99, 1, 0)
  expect account(run_through([100])) == (100, 0, 0)
  expect account(run_through([104])) == (100, 0, 4)
}

test "each jump costs a line" {
  expect account(run_through([60, 40])) == (99, 1, 0)
  expect account(run_through([99, 2])) == (100, 0, 0)
  expect run_through([40, 40, 30]).parts.map(part => part.lines) == [39, 39, 22]
}

test "taking a part back leaves the story as if it had never had it" {
  rooms: List<Int> = [40, 40, each(10, 22, 30)]
  count = each(1..4)
  var run = run_through(rooms[..count])
  expect run.retract().page == 2 * count - 1
  expect run == run_through(rooms[..count - 1])
}

test "the parts point at each other" {
  parts = run_through([40, 40, 30]).parts
  expect parts.map(part => part.continued_on else 0) == [3, 5, 0]
  expect parts.map(part => part.continued_from else 0) == [0, 1, 3]
}

test "the text fills one leg after another, and the lines to add come after it" {
  var run = Run(Story { slug: "S", lines: 14 })
  rect = Rect { column: 1, line: 5, columns: 3, lines: 13 }
  run.extend(1, Block { rect, headline_lines: 3, picture: none })
  legs = run.filled_legs(run.parts[0])
  expect legs.map(leg => (leg.text.column, leg.text.line, leg.text.lines))
    == [(1, 8, 10), (2, 8, 4), (3, 8, 0)]
  expect legs.map(leg => (leg.to_add.column, leg.to_add.line, leg.to_add.lines))
    == [(1, 18, 0), (2, 12, 6), (3, 8, 10)]
}
