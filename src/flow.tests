import ./block { Block }
import ./edition { Grid, Measure, Name, Page, Picture, Story }

fn story(slug: Name, lines: Measure, priority: Measure = 3) -> Story {
  Story { slug, lines, priority }
}

// Each page is 4 columns by 100 lines, and has no ads.
fn runs_on(pages: List<Page>, stories: List<Story>) -> List<Run> {
  tonight = Edition { grid: Grid { columns: 4, lines: 100 }, pages, stories }
  place_stories(tonight, pages.map(page => Pile(4, 100, page.flag))).runs
}

fn plain(count: Size) -> List<Page> { List.filled(count, Page {}) }
fn pages_of(run: Run) -> List<Int> { run.parts.map(part => part.page) }

test "a long story continues until it's all placed" {
  run = runs_on(plain(4), [story("LONG", 1000)])[0]
  expect run.parts.size >= 3 and run.parts[0].page == 1 and run.trimmed == 0
}

test "an end of 14 lines is trimmed, and one of 15 is continued" {
  // The front has room for 53 lines below a lead's headline.
  end = each(14, 15)
  stories = [story("S", 53 + end)]
  tonight = Edition { grid: Grid { columns: 1, lines: 60 }, pages: plain(2), stories }
  var run = Run(stories[0])
  run.extend(1, Block {
    rect: Rect { column: 0, line: 0, columns: 1, lines: 60 },
    headline_lines: 7,
    picture: none,
  })

  expect run.trimmed == end and run.may_take_part(tonight, 1) == (end == 15)
}

test "a continuation skips other sections, and pages with no room" {
  news = Page { section: "News" }
  pages = [news, Page { section: "Sport" }, Page { ..news, flag: 100 }, news]
  expect pages_of(runs_on(pages, [Story { ..story("LONG", 500), section: "News" }])[0]) == [1, 4]
}

test "a story that's promised the front continues in its own section" {
  cup = Story { ..story("CUP", 500), page: 1, section: "Sport" }
  expect pages_of(runs_on([Page {}, Page {}, Page { section: "Sport" }], [cup])[0]) == [1, 3]
}

test "a page isn't left blank while the stories that could go on there are trimmed" {
  stories = [193, 192, 193, 197].map(lines => Story { ..story("S", lines, 1), page: 1 })
  tonight = Edition { grid: Grid { columns: 2, lines: 36 }, pages: plain(5), stories }
  runs = place_stories(tonight, List.filled(5, Pile(2, 36, 0))).runs
  expect runs.any(run => pages_of(run).has(2))
}

test "a story on the back page is trimmed, and never continued on an earlier one" {
  run = runs_on(plain(3), [Story { ..story("BACK", 500), page: 3 }])[0]
  expect pages_of(run) == [3] and run.placed() == 372 and run.trimmed == 128
}

test "a story with no page to go on is held whole" {
  lost = each(Story { ..story("S", 50), page: 3 }, Story { ..story("S", 50), section: "Arts" })
  run = runs_on(plain(2), [lost])[0]
  expect run.is_held() and run.trimmed == 50
}

test "when there's too much, the least important stories are held" {
  runs = runs_on(plain(2), List.filled_by(8, index => story("S{index}", 180, 8 - index)))
  expect runs.map(run => run.is_held()).first_items(3) == [true, true, true]
  expect runs.last_items(4).all(run => run.trimmed <= 36)
  expect runs[7].parts[0].page == 1 and runs[7].parts[0].block.rect.line == 0
}

test "a story waits for a page that can hold its picture" {
  photo = Story { ..story("PHOTO", 60), picture: Picture { columns: 4, lines: 50 } }
  run = runs_on([Page { flag: 60 }, Page {}], [photo])[0]
  expect pages_of(run) == [2] and run.parts[0].block.picture == photo.picture
}

test "a story waits for a page that holds its picture under a small headline, or beside its text" {
  (lines, picture) =
    each((12, Picture { columns: 4, lines: 50 }), (90, Picture { columns: 2, lines: 48 }))

  // Only page 2 is deep enough, with 56 lines.
  pages = [Page { flag: 60 }, Page { flag: 44 }, Page { flag: 60 }]
  stories = [Story { ..story("PHOTO", lines), picture }]
  run = runs_on(pages, stories)[0]
  expect pages_of(run) == [2] and run.parts[0].block.picture == picture
}

test "a picture that fits no page doesn't hold its story back" {
  photo = Story { ..story("PHOTO", 60), picture: Picture { columns: 5, lines: 50 } }
  run = runs_on(plain(3), [photo])[0]
  expect pages_of(run) == [1] and run.parts[0].block.picture is none
}

test "a lead that would fill the page gives way to a promised correction, and still leads" {
  stories = [story("BUDGET", 800, 2), Story { ..story("SORRY", 20, 5), page: 1 }]
  tonight = Edition { grid: Grid { columns: 6, lines: 140 }, pages: plain(1), stories }
  [budget, sorry] = place_stories(tonight, [Pile(6, 140, 0)]).runs else panic("two stories")
  expect pages_of(sorry) == [1] and sorry.trimmed == 0
  expect budget.parts[0].block.rect == Rect { column: 0, line: 0, columns: 6, lines: 133 }
  expect budget.trimmed == 44
}

test "a story that waited in vain for a later page gets the space that it passed up" {
  stories = [
    story("A", 12),
    story("B", 18),
    Story { ..story("C", 37), page: 2 },
    Story { ..story("D", 32), page: 2 },
  ]
  pages = [Page { flag: 1 }, Page {}]
  tonight = Edition { grid: Grid { columns: 5, lines: 17 }, pages, stories }
  run = place_stories(tonight, [Pile(5, 17, 1), Pile(5, 17, 0)]).runs[1]
  expect pages_of(run) == [1] and run.trimmed == 0
}
