import ./edition { Edge, Measure }

fn booking(columns: Measure, lines: Measure, edge: Edge? = none) -> Frozen<Booking> {
  Frozen.of(Booking { ad: Ad { name: "{columns}x{lines}", columns, lines, edge }, rivals: [] })
}

fn floors(bookings: [Frozen<Booking>], side: Side) -> List<Int>? {
  restack(Pile(6, 100, 0), bookings, side)?.floors
}

test "ads step down from the outside corner" {
  ads = [booking(2, 30), booking(3, 70), booking(3, 30)]
  expect floors(ads, :left) == [30, 30, 30, 40, 40, 70]
  expect floors(ads, :right) == [70, 40, 40, 30, 30, 30]
}

test "a tall, narrow ad takes the other corner" {
  expect floors([booking(3, 20), booking(2, 60)], :left) == [80, 80, 80, 100, 40, 40]
}

test "an ad touches the edge that it was promised" {
  expect floors([booking(2, 10, :inside)], :left) == [100, 100, 100, 100, 90, 90]
  expect floors([booking(2, 10, :inside)], :right) == [90, 90, 100, 100, 100, 100]
  expect floors([booking(3, 20), booking(2, 10, :outside)], :left) == [70, 70, 80, 100, 100, 100]
}

test "the search backs up to fill a page" {
  expect floors([booking(4, 50), booking(3, 50), booking(3, 50), booking(2, 50)], :left)
    == [0, 0, 0, 0, 0, 0]
}

test "an ad overhangs only if it has to" {
  pile = restack(Pile(6, 80, 0), [booking(4, 50), booking(3, 30), booking(3, 28)], :left)
    else panic("the ads fit")
  expect pile.ads.size == 3 and not pile.gaps.is_empty()
  expect restack(Pile(6, 80, 0), [booking(4, 50), booking(3, 30), booking(3, 30)], :left)?.gaps
    == []
}

test "ads that can't share a page aren't piled" {
  expect floors([booking(4, 60), booking(4, 60)], :left) is none
  expect floors([booking(7, 1)], :left) is none
}

test "a late banner goes under the ads that are there" {
  pile = restack(Pile(6, 100, 0), [booking(2, 40)], :left) else panic("the ad fits")
  expect with_ad(pile, booking(6, 10), :left)?.floors == [50, 50, 90, 90, 90, 90]
}

type Across = Int where 1 <= it <= 6
type Down = Int where 1 <= it <= 12

test "ads that fit one above another are all piled" (sizes: [(Across, Down); 8], side: Side) {
  ads = sizes.map(((columns, lines)) => booking(columns, lines))
  pile = restack(Pile(6, 100, 0), ads, side) else panic("96 lines fit in 100")
  expect pile.ads.map(placed => placed.booking.ad.name).sorted()
    == ads.map(each => each.ad.name).sorted()
}
