// The ads on one page. An ad can only get there by `Pile.drop` or `Pile.put`, which keep the rules
// below.
import ./edition { Ad, Columns, Depth, Edition, Measure }
import ./rect { Cell, Rect, are_apart, overlap, times_covered, without }

// An ad, with the advertisers that it mustn't share a page with.
pub data Booking { ad: Ad, rivals: List<Text> }

pub data PlacedAd { booking: Frozen<Booking>, rect: Rect }

pub type Pile {
  pub readonly columns: Columns,
  pub readonly lines: Measure,
  pub readonly flag: Depth,
  pub readonly ads: List<PlacedAd>,
  pub readonly floors: List<Int>,  // For each column, this is the line where its ads begin.
  pub readonly gaps: List<Rect>,   // These are hollows that an overhanging ad has closed off.
}
  claim @floors.size == @columns
  claim every floor in @floors { min(@flag, @lines) <= floor <= @lines }
  // Every ad has its booked size, and lies on the page, below the flag.
  claim every placed in @ads {
    placed.rect.columns == placed.booking.ad.columns
      and placed.rect.lines == placed.booking.ad.lines
      and 0 <= placed.rect.column
      and placed.rect.column + placed.rect.columns <= @columns
      and @flag <= placed.rect.line
      and placed.rect.line + placed.rect.lines <= @lines
  }
  // The space above the floors is free of ads.
  claim every placed in @ads {
    every column, floor in @floors {
      if placed.rect.column <= column < placed.rect.column + placed.rect.columns {
        floor <= placed.rect.line
      }
    }
  }
  // Ads and gaps cover the space below the floors exactly once, and nothing else.
  claim every cell: Cell {
    @ads.count(placed => placed.rect.has(cell)) + times_covered(@gaps, cell)
      == Int(0 <= cell.column < @floors.size and @floors[cell.column] <= cell.line < @lines)
  }
  // No two ads overlap, and no two are rivals.
  claim every j in 0..@ads.size {
    every i in 0..j { are_apart(@ads[i].rect, @ads[j].rect) }
  }
  claim every j in 0..@ads.size {
    every i in 0..j { not are_rivals(@ads[i].booking, @ads[j].booking) }
  }

pub fn Booking.of(tonight: Edition, ad: Ad) -> Booking {
  claim result.ad == ad
  claim every group in tonight.rivals {
    every name in group {
      if group.has(ad.client()) and name != ad.client() { result.rivals.has(name) }
    }
  }

  groups = tonight.rivals.filter(group => group.has(ad.client()))
  Booking { ad, rivals: groups.flat_map(group => group.filter(name => name != ad.client())) }
}

pub fn are_rivals(a: Booking, b: Booking) -> Bool {
  claim result == (a.rivals.has(b.ad.client()) or b.rivals.has(a.ad.client()))

  a.rivals.has(b.ad.client()) or b.rivals.has(a.ad.client())
}

// Advertisers that the editor put in one group are rivals to every pile.
pub proof fn declared_rivals_are_rivals(tonight: Edition, group: Size, a: Ad, b: Ad) {
  require group < tonight.rivals.size and a.client() != b.client()
  require tonight.rivals[group].has(a.client()) and tonight.rivals[group].has(b.client())
  claim are_rivals(Booking.of(tonight, a), Booking.of(tonight, b))
}

pub fn Pile.new(columns: Columns, lines: Measure, flag: Depth) -> Pile {
  Pile { columns, lines, flag, ads: [], floors: List.filled(columns, Int(lines)), gaps: [] }
}

pub spec fn Pile.has_page_of(self, other: Pile) -> Bool {
  @columns == other.columns and @lines == other.lines and @flag == other.flag
}

pub fn Pile.area(self) -> Int { @ads.sum(placed => placed.rect.area()) }

pub fn Pile.bookings(self) -> List<Frozen<Booking>> { @ads.map(placed => placed.booking) }

pub fn Pile.has_rival_of(self, booking: Booking) -> Bool {
  @ads.any(placed => are_rivals(placed.booking, booking))
}

// Lets the ad fall, with its left side at `column`, until it rests on the foot of the page or on
// another ad. Returns false if it wouldn't fit, or would meet a rival.
pub fn Pile.drop(edit self, booking: Frozen<Booking>, column: Int) -> Bool {
  claim result
    == (0 <= column <= @columns - booking.ad.columns
      and not (old self).has_rival_of(booking)
      and every under in column..column + booking.ad.columns {
        (old @floors)[under] - booking.ad.lines >= @flag
      })

  claim if result {
    @ads.size == old @ads.size + 1 and @ads[@ads.size - 1].booking == booking
  } else {
    identical(self, old self)
  }

  claim @has_page_of(old self)
  claim if result {
    @ads.last() is some(last) and @ads == old @ads + [last] and last.rect.column == column
  }

  columns = booking.ad.columns
  if column < 0 or column > @columns - columns or @has_rival_of(booking) { return false }
  base = @floors[column..column + columns].min() else panic("an ad is at least a column wide")
  line = base - booking.ad.lines
  if line < @flag { return false }

  for under in column..column + columns {
    invariant every other, floor in @floors {
      floor == if column <= other < under { line } else { (old @floors)[other] }
    }

    invariant every cell: Cell {
      times_covered(@gaps, cell)
        == times_covered(old @gaps, cell)
          + Int(column <= cell.column < under and base <= cell.line < (old @floors)[cell.column])
    }

    if @floors[under] > base {
      @gaps.push(Rect { column: under, line: base, columns: 1, lines: @floors[under] - base })
    }

    @floors[under] = line
  }

  @ads.push(PlacedAd { booking, rect: Rect { column, line, columns, lines: booking.ad.lines } })
  true
}

// Puts the ad in this very rectangle, which may be in a hollow, or have nothing under it. Returns
// false if that isn't the ad's size, isn't free or isn't below the flag, or it would meet a rival.
pub fn Pile.put(edit self, booking: Frozen<Booking>, rect: Rect) -> Bool {
  claim @has_page_of(old self)
  claim if result {
    @ads == old @ads + [PlacedAd { booking, rect }]
  } else {
    identical(self, old self)
  }

  if rect.columns != booking.ad.columns or rect.lines != booking.ad.lines { return false }
  if not @is_free(rect) or @has_rival_of(booking) { return false }

  for under in rect.column..rect.right() {
    if @floors[under] > rect.line {
      lines = @floors[under] - rect.line
      @gaps.push(Rect { column: under, line: rect.line, columns: 1, lines })
      @floors[under] = rect.line
    }
  }

  @gaps = without(@gaps, rect)
  @ads.push(PlacedAd { booking, rect })
  true
}

// The rectangle is on the page, below the flag, and clear of the ads.
pub fn Pile.is_free(self, rect: Rect) -> Bool {
  0 <= rect.column <= @columns - rect.columns
    and @flag <= rect.line <= @lines - rect.lines
    and @ads.all(placed => overlap(placed.rect, rect) is none)
}
