import ./edition { Grid, Page }

fn booking(
  name: Str,
  columns: Measure,
  lines: Measure,
  rivals: List<Text> = [],
) -> Frozen<Booking> {
  Frozen.of(Booking { ad: Ad { name, columns, lines }, rivals })
}

test "an ad rests on the foot of the page, or on the highest ad below it" {
  var pile = Pile(6, 100, 0)
  expect pile.drop(booking("A", 3, 40), 0)
  expect pile.drop(booking("B", 2, 30), 3)
  expect pile.drop(booking("C", 2, 10), 2)
  expect pile.ads.map(placed => placed.rect.line) == [60, 70, 50]
  expect pile.floors == [60, 60, 50, 50, 70, 100]
  expect pile.gaps == [Rect { column: 3, line: 60, columns: 1, lines: 10 }]
}

test "an ad may reach the flag and the sides, but not pass them" {
  var pile = Pile(6, 100, 10)
  expect not pile.drop(booking("A", 2, 91), 0)
  expect not pile.drop(booking("A", 2, 90), each(-1, 5))
  expect pile.drop(booking("A", 2, 90), 4)
}

test "a rival is refused, whichever of the two names the other" {
  var pile = Pile(6, 100, 0)
  expect pile.drop(booking("A", 1, 10, ["B"]), 0)
  expect not pile.drop(booking("B", 1, 10), 1)
  expect not pile.drop(booking("C", 1, 10, ["A"]), 1)
  expect pile.drop(booking("D", 1, 10, ["B"]), 1)
}

test "an advertiser's rivals come from all of its groups, and it isn't its own" {
  tonight = Edition {
    grid: Grid { columns: 6, lines: 100 },
    pages: [Page {}],
    rivals: [["A", "B"], ["C", "D"], ["E", "A"]],
  }

  sale = Ad { name: "Sale", advertiser: "A", columns: 1, lines: 1 }
  expect Booking.of(tonight, sale).rivals == ["B", "E"]
}
