import ./rect { Rect }

fn block_with(room: Int) -> Block {
  rect = Rect { column: 0, line: 0, columns: 1, lines: room + 3 }
  Block { rect, headline_lines: 3, picture: none }
}

// Runs a story of 100 lines through blocks with these rooms, on pages 1, 3, 5 and so on.
fn run_through(rooms: [Int]) -> Run {
  var run = Run(Story { slug: "S", lines: 100 })
  for index, room in rooms { run.extend(2 * index + 1, block_with(room)) }
  run
}

fn account(run: Run) -> (Int, Int, Int) { (run.placed(), run.trimmed, run.added) }

test "a story is held, trimmed, exact or short" {
  expect account(run_through([])) == (0, 100, 0)
  expect account(run_through([99])) == (99, 1, 0)
  expect account(run_through([100])) == (100, 0, 0)
  expect account(run_through([104])) == (100, 0, 4)
}

test "each jump costs a line" {
  expect account(run_through([60, 40])) == (99, 1, 0)
  expect account(run_through([99, 2])) == (100, 0, 0)
  expect run_through([40, 40, 30]).parts.map(part => part.lines) == [39, 39, 22]
}

test "the parts point at each other" {
  parts = run_through([40, 40, 30]).parts
  expect parts.map(part => part.continued_on else 0) == [3, 5, 0]
  expect parts.map(part => part.continued_from else 0) == [0, 1, 3]
}
