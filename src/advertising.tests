import random
import ./edition { Grid, Measure, Name, Page, Story }

fn ad(name: Name, columns: Measure = 2, lines: Measure = 20) -> Ad { Ad { name, columns, lines } }

fn paper(page_count: Size, ads: List<Ad>) -> Edition {
  Edition { grid: Grid { columns: 6, lines: 100 }, pages: List.filled(page_count, Page {}), ads }
}

// Gives the names on each page, and then each unplaced ad with its obstacle.
fn outcome(tonight: Edition) -> Text {
  plan = place_ads(tonight)
  pages = plan.piles.map(pile => pile.ads.map(placed => placed.booking.ad.name).sorted().join(""))
  pages.join("|") + plan.unplaced.map(each => " {each.ad.name}:{each.obstacle}").join("")
}

test "ads spread over the inside pages before the front takes any" {
  expect outcome(paper(3, [ad("A"), ad("B"), ad("C")])) == "|B|AC"
  expect outcome(paper(2, [ad("A", 6, 100), ad("B")])) == "B|A"
}

test "promises are kept" {
  var tonight = paper(4, [
    Ad { ..ad("A"), page: 1 },
    Ad { ..ad("B"), section: "Sport" },
    Ad { ..ad("C"), side: :right },
  ])
  tonight.pages[1].section = "Sport"
  expect outcome(tonight) == "A|B|C|"
}

test "an ad whose promise can't be kept goes nowhere else" {
  promised = each(
    Ad { ..ad("A"), page: 3 },
    Ad { ..ad("A"), section: "Sport" },
    Ad { ..ad("A"), page: 2, side: :right },
  )
  expect outcome(paper(2, [promised])) == "| A:no_such_page"
}

test "the larger of two ads gets the page that both were promised" {
  ads = [Ad { ..ad("A", 6, 50), page: 2 }, Ad { ..ad("B", 6, 51), page: 2 }]
  expect outcome(paper(2, ads)) == "|B A:no_room"
}

test "an ad is never shrunk to fit" {
  expect outcome(paper(1, [ad("A", 7, 1), ad("B", 1, 101)])) == " B:too_large A:too_large"
}

test "a page's ad limit counts the space below its flag" {
  tonight = Edition {
    ..paper(1, [ad("A", 6, 20), ad("B", 1, 1)]),
    pages: [Page { flag: 20, ad_limit: 25 }],
  }

  expect outcome(tonight) == "A B:no_room"
}

test "rivals get a page each, as long as there are pages" {
  ads = [ad("A"), ad("B"), ad("C"), Ad { ..ad("D", 1, 1), advertiser: "A" }]
  expect outcome(Edition { ..paper(2, ads), rivals: [["A", "B", "C"]] }) == "B|AD C:rivals"
}

test "ads move over to let another in" {
  // A and B take a page each, and C is the rival of both.
  ads = [ad("A", 3, 30), ad("B", 3, 30), ad("C")]
  tonight = Edition { ..paper(3, ads), rivals: [["A", "C"], ["B", "C"]] }
  no_front = [Page { ad_limit: 0 }, Page {}, Page {}]
  expect outcome(Edition { ..tonight, pages: no_front }) == "|AB|C"
}

test "an ad that's free to move keeps off the page that a story needs" {
  var tonight = paper(3, [ad("A", 6, 100)])
  tonight.pages[2].section = "Sport"
  expect outcome(tonight) == "||A"

  cup = Story { slug: "CUP", lines: 200 }
  tonight.stories = [each(Story { ..cup, page: 3 }, Story { ..cup, section: "Sport" })]
  expect outcome(tonight) == "|A|"
}

test "an ad isn't left out once another's move has made room for it" {
  ads = [
    ad("A", 6, 9),
    Ad { ..ad("B", 3, 4), edge: :inside },
    ad("C", 3, 9),
    ad("D", 4, 18),
    ad("E", 2, 18),
    ad("F", 4, 5),
    ad("G", 3, 5),
    Ad { ..ad("H", 2, 4), page: 2 },
    ad("I", 3, 9),
    ad("J", 3, 5),
    Ad { ..ad("K", 4, 9), side: :right, edge: :outside },
    ad("L", 5, 10),
  ]
  tonight = Edition { ..paper(4, ads), grid: Grid { columns: 6, lines: 18 } }
  expect place_ads(tonight).unplaced.is_empty()
}

test "an ad doesn't stay on the front once another's move has made room inside" {
  ads = [ad("A", 3, 25), ad("B", 6, 50), ad("C", 6, 25), ad("D", 6, 50), ad("E", 5, 25)]
  expect outcome(Edition { ..paper(2, ads), rivals: [["A", "C"]] }) == "CD|ABE"
}

// The ads would about fill the paper, and many are rivals, so some have to move for others.
fn booked_up(seed: u32) -> Edition {
  var rng = random.new(seed)
  var tonight = Edition { ..paper(2 + rng.below(2), []), rivals: [["0", "1"], ["1", "2"]] }
  while tonight.ads.sum(each => each.area()) < 520 * tonight.pages.size {
    tonight.ads.push(Ad {
      ..ad("{tonight.ads.size}", 2 + rng.below(5), 20 + 5 * rng.below(9)),
      advertiser: "{rng.below(6)}",
    })
  }

  tonight
}

// Says whether the ad could go above those on the page, with none of them moved.
fn has_room(tonight: Edition, pile: Pile, wanted: Ad) -> Bool {
  clients = pile.ads.map(each => copy each.booking.ad.client()) + [copy wanted.client()]
  if tonight.rivals.any(group => group.all(name => clients.has(name))) { return false }
  for column in 0..=pile.columns - wanted.columns {
    is_clear = pile.ads.all(each => {
      rect = each.rect
      rect.line >= wanted.lines or rect.right() <= column or column + wanted.columns <= rect.column
    })

    if is_clear { return true }
  }

  false
}

fn expect_no_room_wasted(tonight: Edition) {
  plan = place_ads(tonight)
  for each in plan.unplaced {
    expect not plan.piles.any(pile => has_room(tonight, pile, each.ad))
  }

  for each in plan.piles[0].ads {
    expect not plan.piles[1..].any(pile => has_room(tonight, pile, each.booking.ad))
  }
}

test "no ad is left out, or on the front, while a better page has room for it" (first_seed: u16) {
  set_time_limit(120s)

  // Few editions have such room, so each run tries many.
  for index in 0..25 {
    expect_no_room_wasted(booked_up(u32(25 * Int(first_seed) + index)))
  }
}
