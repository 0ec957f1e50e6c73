// A flag of 10 lines, and ads that step down from the left.
fn stepped() -> Hole { Hole { tops: [10, 10, 10, 10], floors: [10, 40, 70, 100] } }

test "the next slot is the highest one that's free" {
  var hole = stepped()
  expect hole.next_slot() == Slot { column: 1, line: 10, columns: 3 }
  hole.cut(Rect { column: 3, line: 10, columns: 1, lines: 25 })
  expect hole.next_slot() == Slot { column: 1, line: 10, columns: 2 }
  hole.cut(Rect { column: 1, line: 10, columns: 2, lines: 30 })
  expect hole.next_slot() == Slot { column: 3, line: 35, columns: 1 }
}

test "a rectangle can end on its floor, or level with the ad beside it" {
  expect stepped().levels(Slot { column: 2, line: 10, columns: 2 }) == [70, 40]
}

test "a hole holds what fits above the ads" {
  expect stepped().can_hold(2, 60) and stepped().can_hold(3, 30)
  expect not stepped().can_hold(2, 61) and not stepped().can_hold(each(4, 5), 1)
}

test "only thin leftovers are slivers" {
  expect stepped().slivers_under(Rect { column: 1, line: 10, columns: 3, lines: 27 }, 8) == 3
}

test "strips use up any hole exactly" (depths: [u8; 5]) {
  var hole = Hole { tops: [0, 0, 0, 0, 0], floors: depths.map(depth => Int(depth)) }, used = 0
  area = hole.area()
  while hole.next_slot() is some(slot) {
    strip = hole.strip(slot)
    hole.cut(strip)
    used += strip.area()
  }

  expect used == area and hole.area() == 0
}
