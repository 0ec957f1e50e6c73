import ./edition { Ad, Grid, Measure, Name, Page, Story }
import ./flow
import ./plan

fn strip(name: Name, lines: Measure) -> Ad { Ad { name, columns: 4, lines } }
fn promised(page: Measure, lines: Measure) -> Story { Story { slug: "S{page}", lines, page } }

// Starts with these ads on pages of 4 columns by 100 lines, and clears them for the first story.
// Gives the names on each page.
fn outcome(pages: List<List<Ad>>, stories: List<Story>, rivals: List<List<Name>> = []) -> Text {
  grid = Grid { columns: 4, lines: 100 }
  tonight = Edition { grid, pages: List.filled(pages.size, Page {}), stories, rivals }
  piles = pages.map(ads => {
    var pile = Pile(4, 100, 0)
    for ad in ads { expect pile.drop(Frozen.of(Booking.of(tonight, ad)), 0) }
    pile
  })

  cleared = clear_pages(tonight, piles, flow.place_stories(tonight, piles).promises, [0], :full)
  cleared.map(pile => pile.ads.map(placed => placed.booking.ad.name).sorted().join("")).join("|")
}

test "ads leave until the story fits whole, and then no more do" {
  ads: List<Ad> = [strip("A", 50), strip("B", 30), strip("C", 20)]
  expect outcome([[], ads, []], [promised(2, 100)]) == "|BC|A"
  expect outcome([[], ads, []], [promised(2, 250)]) == "|C|AB"
}

test "an ad may leave the front page, but never moves to it" {
  expect outcome([[strip("A", 100)], []], [promised(1, 100)]) == "|A"
  expect outcome([[], [strip("A", 100)]], [promised(2, 100)]) == "|A"
}

test "a large ad changes places with smaller ones" {
  expect outcome([[], [strip("A", 100)], [strip("B", 20), strip("C", 20)]], [promised(2, 100)])
    == "|BC|A"
}

test "each ad in a chain pushes the next one along" {
  var pages: List<List<Ad>> = [[], [strip("A", 95), Ad { ..strip("w", 5), page: 2 }]]
  pages.push([strip("B", 95), Ad { ..strip("x", 5), page: 3 }])
  pages.push([strip("C", 95), Ad { ..strip("y", 5), page: 4 }])
  pages.push([Ad { ..strip("z", 5), page: 5 }])
  expect outcome(pages, [promised(2, 100)], [["A", "y", "z"], ["B", "z"]]) == "|w|Ax|By|Cz"
}

test "no ad moves if the story would still be held" {
  ads: List<Ad> = [Ad { ..strip("A", 97), page: 2 }, strip("B", 3)]
  expect outcome([[], ads, []], [promised(2, 100)]) == "|AB|"
}

test "another promised story is cut only if there's no other way, and isn't held" {
  ads: List<Ad> = [Ad { ..strip("A", 50), page: 2 }, strip("B", 50)]
  stories: List<Story> = [promised(2, 100), promised(3, 180)]
  expect outcome([[], ads, [], [strip("C", 50)]], stories) == "|A||BC"
  expect outcome([[], ads, []], stories) == "|A|B"
  expect outcome([[], ads, [strip("C", 50)]], stories) == "|AB|C"
}

test "ads move for a story that would only get a scrap from others' giving way" {
  tonight = Edition {
    grid: Grid { columns: 1, lines: 100 },
    pages: [Page { flag: 100 }, Page { section: "Arts" }, Page { section: "News" }],
    ads: [Ad { name: "A", columns: 1, lines: 90 }],
    stories: [
      Story { slug: "SORRY", lines: 20, priority: 5, page: 3 },
      Story { slug: "FIRE", lines: 7, priority: 1, section: "News" },
      Story { slug: "PLAY", lines: 60, section: "Arts" },
    ],
  }

  expect advertising.place_ads(tonight).piles[2].ads.size == 1
  expect plan.lay_out(tonight).runs[0].trimmed == 0
}
