import ./edition { Grid, Page, Story }

fn sample() -> Edition {
  Edition {
    grid: Grid { columns: 2, lines: 60 },
    pages: [Page { flag: 10 }, Page { ad_limit: 25 }, Page {}, Page { section: "Sport" }],
    ads: [
      Ad { name: "Bank", columns: 1, lines: 20, side: :left, edge: :outside },
      Ad { name: "Cars", columns: 1, lines: 11 },
    ],
    stories: [
      Story { slug: "FLOOD", lines: 60 },
      Story { slug: "CUP", lines: 60, page: 1, section: "Sport" },
    ],
  }
}

fn leg(column: Int, line: Int, lines: Int) -> Rect { Rect { column, line, columns: 1, lines } }

fn block_with(room: Int, column: Int = 0) -> Block {
  Block { rect: leg(column, 10, room + 3), headline_lines: 3, picture: none }
}

test "an ad is put once, where it was promised, and within the page's limit" {
  tonight = sample()
  var board = Board(tonight)
  expect not board.put_ad("Bank", each(-1, 2, 4), leg(0, 40, 20))
  expect not board.put_ad("Bank", 1, leg(1, 40, 20))
  expect board.put_ad("Bank", 1, leg(0, 40, 20))
  expect not board.put_ad("Bank", 3, leg(0, 40, 20))
  expect not board.put_ad("Cars", 1, leg(1, 49, 11))
  expect board.plan().unplaced.map(each => each.ad.name) == ["Cars"]
}

test "nothing is put on a flag, an ad or a story" {
  tonight = sample()
  var board = Board(tonight)
  expect not board.put_block(0, 0, Block { ..block_with(30), rect: leg(0, 9, 33) })
  expect board.put_block(0, 0, block_with(30))
  expect not board.put_ad("Cars", 0, leg(0, 42, 11))
  expect board.put_ad("Cars", 0, leg(1, 49, 11))
  expect not board.put_block(1, 0, block_with(37, column: 1))
  expect board.put_block(1, 0, block_with(36, column: 1))
  expect is_within(leg(0, 43, 17), board.open[0]) and board.open[0].sum(rect => rect.area()) == 17
}

test "a story starts where it may, with no picture but its own, and goes on in its section" {
  tonight = sample()
  var board = Board(tonight)
  picture = Picture { columns: 1, lines: 5 }
  expect not board.put_block(1, 3, block_with(30))
  expect not board.put_block(1, 0, Block { ..block_with(30), picture })
  expect board.put_block(1, 0, block_with(30))
  expect not board.put_block(1, each(0, 2), block_with(30, column: 1))
  expect board.put_block(1, 3, block_with(30))
}

test "no continuation is left with under 15 written lines" {
  tonight = sample()
  var board = Board(tonight)
  expect board.put_block(0, 0, block_with(47))
  expect not board.put_block(0, 1, block_with(40))

  board.take_back(0)
  expect board.put_block(0, 0, block_with(20))
  expect not board.put_block(0, 1, block_with(14))
  expect board.put_block(0, 1, block_with(15))
  expect not board.put_block(0, 2, block_with(40))
}

test "a story that's taken back from a page keeps its earlier parts" {
  tonight = sample()
  var board = Board(tonight)
  for page in 0..3 { expect board.put_block(0, page, block_with(20)) }
  board.take_back(0, page: 1)
  expect board.runs[0].parts.map(part => part.lines) == [20]
  expect board.open[2].sum(rect => rect.area()) == 120
}

test "freed space is marked in one piece with the open space beside it" {
  tonight = sample()
  var board = Board(tonight)
  expect board.put_block(0, 2, block_with(30))
  earlier = copy board.open
  board.tidy_open_space(earlier)
  expect board.open == earlier

  board.take_back(0)
  board.tidy_open_space(earlier)
  expect board.open[2] == [Rect { column: 0, line: 0, columns: 2, lines: 60 }]
}
