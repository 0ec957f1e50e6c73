import ./edition { Grid, Page }

fn booking(
  name: Str,
  columns: Measure,
  lines: Measure,
  rivals: List<Text> = [],
) -> Frozen<Booking> {
  Frozen.of(Booking { ad: Ad { name, columns, lines }, rivals })
}

test "an ad rests on the foot of the page, or on the highest ad below it" {
  var pile = Pile(6, 100, 0)
  expect pile.drop(booking("A", 3, 40), 0)
  expect pile.drop(booking("B", 2, 30), 3)
  expect pile.drop(booking("C", 2, 10), 2)
  expect pile.ads.map(placed => placed.rect.line) == [60, 70, 50]
  expect pile.floors == [60, 60, 50, 50, 70, 100]
  expect pile.gaps == [Rect { column: 3, line: 60, columns: 1, lines: 10 }]
}

test "an ad may reach the flag and the sides, but not pass them" {
  var pile = Pile(6, 100, 10)
  expect not pile.drop(booking("A", 2, 91), 0)
  expect not pile.drop(booking("A", 2, 90), each(-1, 5))
  expect pile.drop(booking("A", 2, 90), 4)
}

test "a rival is refused, whichever of the two names the other" {
  var pile = Pile(6, 100, 0)
  expect pile.drop(booking("A", 1, 10, ["B"]), 0)
  expect not pile.drop(booking("B", 1, 10), 1)
  expect not pile.drop(booking("C", 1, 10, ["A"]), 1)
  expect pile.drop(booking("D", 1, 10, ["B"]), 1)
}

test "an advertiser's rivals come from all of its groups, and it isn't its own" {
  tonight = Edition {
    grid: Grid { columns: 6, lines: 100 },
    pages: [Page {}],
    rivals: [["A", "B"], ["C", "D"], ["E", "A"]],
  }

  sale = Ad { name: "Sale", advertiser: "A", columns: 1, lines: 1 }
  expect Booking.of(tonight, sale).rivals == ["B", "E"]
}

test "an ad can be put over nothing, and another in the hollow below it" {
  var pile = Pile(3, 60, 0)
  expect pile.put(booking("A", 2, 15), Rect { column: 0, line: 25, columns: 2, lines: 15 })
  expect pile.floors == [25, 25, 60] and pile.gaps.sum(gap => gap.area()) == 40

  expect pile.put(booking("B", 3, 20), Rect { column: 0, line: 40, columns: 3, lines: 20 })
  expect pile.floors == [25, 25, 40] and pile.gaps.is_empty()
}

test "an ad isn't put on another, on the flag, off the page, at another size or by a rival" {
  var pile = Pile(3, 60, 10)
  expect pile.put(booking("A", 1, 20), Rect { column: 0, line: 40, columns: 1, lines: 20 })

  free = Rect { column: 1, line: 10, columns: 2, lines: 50 }
  wrong = each(
    Rect { ..free, column: 0 },
    Rect { ..free, line: 9 },
    Rect { ..free, column: 2 },
    Rect { ..free, line: 11 },
    Rect { ..free, lines: 49 },
  )
  expect not pile.put(booking("B", 2, 50), wrong)
  expect not pile.put(booking("B", 2, 50, ["A"]), free)
  expect pile.put(booking("B", 2, 50), free)
}
