// Nights that are revised, each with the whole report that the desk expects.
import server/scenarios
import ./command { expect_first_plan, expect_revision }
import ./desk { paper }
import ./edition { Ad, Edition, Grid, Measure, Page, Picture, Story }

const bank = Ad { name: "Bank", columns: 2, lines: 20, page: 2 }
const cars = Ad { name: "Cars", columns: 2, lines: 15, side: :left }
const deli = Ad { name: "Deli", columns: 2, lines: 20, page: 3 }

pub fn night(flood: Measure, fete: Measure, vote: Measure) -> Edition {
  Edition {
    grid: Grid { columns: 2, lines: 60 },
    pages: [Page {}, Page {}, Page {}],
    ads: [bank, cars, deli],
    stories: [
      Story { slug: "FLOOD", lines: flood, priority: 1, page: 1 },
      Story { slug: "FETE", lines: fete, priority: 4 },
      Story { slug: "VOTE", lines: vote, priority: 2 },
    ],
  }
}

// The first dummies are out, and have been revised for writers who did as told.
pub fn evening() -> List<Edition> { [night(146, 36, 39), night(142, 37, 44)] }

test "writers who do as told fit, and no page is made up again" with scenarios {
  expect_first_plan(night(146, 36, 39), """
    Page dummy: 3 pages of 2 columns by 60 lines

    ADVERTISEMENTS
    ad    size    page  columns  lines
    Bank  2 x 20  2     1-2      41-60
    Cars  2 x 15  2     1-2      26-40
    Deli  2 x 20  3     1-2      41-60

    STORIES
    story  length  placed  trimmed  pages  to the writer
    FLOOD  146     142     4        1 > 3  trim 4 lines
    FETE   36      36      0        3      add 1 line
    VOTE   39      39      0        2      add 5 lines

    """)
  expect_revision([night(146, 36, 39)], night(142, 37, 44), stdout: """
    Page dummy: 3 pages of 2 columns by 60 lines

    ADVERTISEMENTS
    ad    size    page  columns  lines
    Bank  2 x 20  2     1-2      41-60
    Cars  2 x 15  2     1-2      26-40
    Deli  2 x 20  3     1-2      41-60

    STORIES
    story  length  placed  trimmed  pages  to the writer
    FLOOD  142     142     0        1 > 3  fits
    FETE   37      37      0        3      fits
    VOTE   44      44      0        2      fits

    Pages to make up again: none

    """)
}

test "a scrap is freed, and a story that has shrunk gives up the foot of its block" with scenarios {
  tonight = night(119, 37, 20)
  expect_revision(evening(), tonight, stdout: """
    Page dummy: 3 pages of 2 columns by 60 lines

    ADVERTISEMENTS
    ad    size    page  columns  lines
    Bank  2 x 20  2     1-2      41-60
    Cars  2 x 15  2     1-2      26-40
    Deli  2 x 20  3     1-2      41-60

    STORIES
    story  length  placed  trimmed  pages  to the writer
    FLOOD  119     106     13       1      trim 13 lines
    FETE   37      37      0        3      fits
    VOTE   20      20      0        2      fits

    OPEN SPACE
    page  size    columns  lines
    2     2 x 12  1-2      14-25
    3     1 x 40  1        1-40

    CHANGES
    kind   name   was    now
    story  FLOOD  1 > 3  1
    story  VOTE   2      2

    Pages to make up again: 1, 2, 3

    """)
}

test "an ad stays when the one under it goes, and a new story takes a dropped one's block"
    with scenarios {
  var tonight = Edition { ..night(142, 37, 44), ads: [cars, deli] }
  _ = tonight.stories.remove(1)
  tonight.stories.push(Story { slug: "FIRE", lines: 37, page: 3 })
  expect_revision(evening(), tonight, stdout: """
    Page dummy: 3 pages of 2 columns by 60 lines

    ADVERTISEMENTS
    ad    size    page  columns  lines
    Cars  2 x 15  2     1-2      26-40
    Deli  2 x 20  3     1-2      41-60

    STORIES
    story  length  placed  trimmed  pages  to the writer
    FLOOD  142     142     0        1 > 3  fits
    VOTE   44      44      0        2      fits
    FIRE   37      37      0        3      fits

    OPEN SPACE
    page  size    columns  lines
    2     2 x 20  1-2      41-60

    CHANGES
    kind   name  was  now
    ad     Bank  2    -
    story  FIRE  -    3
    story  FETE  3    -

    Pages to make up again: 2, 3

    """)
}

test "a long end goes on to a new page, and a short one is trimmed" with scenarios {
  var tonight = night(142, 47, 63)
  tonight.pages.push(Page { flag: 47 })
  expect_revision(evening(), tonight, stdout: """
    Page dummy: 4 pages of 2 columns by 60 lines

    ADVERTISEMENTS
    ad    size    page  columns  lines
    Bank  2 x 20  2     1-2      41-60
    Cars  2 x 15  2     1-2      26-40
    Deli  2 x 20  3     1-2      41-60

    STORIES
    story  length  placed  trimmed  pages  to the writer
    FLOOD  142     142     0        1 > 3  fits
    FETE   47      37      10       3      trim 10 lines
    VOTE   63      63      0        2 > 4  fits

    CHANGES
    kind   name  was  now
    story  VOTE  2    2 > 4

    Pages to make up again: 2, 4

    """)
}

test "a breaking story ousts the least important one" with scenarios {
  var tonight = night(142, 37, 44)
  tonight.stories.push(Story { slug: "FIRE", lines: 37, priority: 1 })
  expect_revision(evening(), tonight, stdout: """
    Page dummy: 3 pages of 2 columns by 60 lines

    ADVERTISEMENTS
    ad    size    page  columns  lines
    Bank  2 x 20  2     1-2      41-60
    Cars  2 x 15  2     1-2      26-40
    Deli  2 x 20  3     1-2      41-60

    STORIES
    story  length  placed  trimmed  pages  to the writer
    FLOOD  142     142     0        1 > 3  fits
    FETE   37      0       37       -      held: no room was found
    VOTE   44      44      0        2      fits
    FIRE   37      37      0        3      fits

    CHANGES
    kind   name  was  now
    story  FETE  3    -
    story  FIRE  -    3

    Pages to make up again: 3

    """)
}

test "a new rival loses its place, and a new ad ousts a story into that space" with scenarios {
  gym = Ad { name: "Gym", columns: 1, lines: 40, page: 3 }
  tonight = Edition {
    ..night(142, 24, 44),
    ads: [cars, bank, deli, gym],
    rivals: [["Bank", "Cars"]],
  }

  expect_revision(evening(), tonight, stdout: """
    Page dummy: 3 pages of 2 columns by 60 lines

    ADVERTISEMENTS
    ad    size    page  columns  lines
    Bank  2 x 20  2     1-2      41-60
    Deli  2 x 20  3     1-2      41-60
    Gym   1 x 40  3     2        1-40

    UNPLACED ADVERTISEMENTS
    ad    size    why
    Cars  2 x 15  a rival is on every page that could take it

    STORIES
    story  length  placed  trimmed  pages  to the writer
    FLOOD  142     142     0        1 > 3  fits
    FETE   24      24      0        2      fits
    VOTE   44      44      0        2      fits

    CHANGES
    kind   name  was  now
    ad     Cars  2    -
    ad     Gym   -    3
    story  FETE  3    2

    Pages to make up again: 2, 3

    """)
}

test "nothing moves when a dropped picture is taken out of the edition" with scenarios {
  var earlier = paper(4, 1)
  earlier.stories = [
    Story { slug: "FLOOD", lines: 80, priority: 2 },
    Story { slug: "TRIAL", lines: 200, priority: 2, picture: Picture { columns: 3, lines: 40 } },
    Story { slug: "FETE", lines: 30, priority: 4, picture: Picture { columns: 4, lines: 35 } },
  ]
  expect_first_plan(earlier, """
    Page dummy: 1 page of 4 columns by 60 lines

    STORIES
    story  length  placed  trimmed  pages  to the writer
    FLOOD  80      80      0        1      fits
    TRIAL  200     0       200      -      held: no room was found
    FETE   30      30      0        1      fits, and its picture is dropped

    OPEN SPACE
    page  size    columns  lines
    1     3 x 33  2-4      28-60

    """)

  var tonight = copy earlier
  tonight.stories[2].picture = none
  expect_revision([earlier], tonight, stdout: """
    Page dummy: 1 page of 4 columns by 60 lines

    STORIES
    story  length  placed  trimmed  pages  to the writer
    FLOOD  80      80      0        1      fits
    TRIAL  200     0       200      -      held: no room was found
    FETE   30      30      0        1      fits

    OPEN SPACE
    page  size    columns  lines
    1     3 x 33  2-4      28-60

    Pages to make up again: none

    """)
}

test "a late promised story whose picture is dropped ousts another, to run whole" with scenarios {
  earlier = Edition { ..paper(1, 1), stories: [Story { slug: "FETE", lines: 33, priority: 5 }] }
  expect_first_plan(earlier, """
    Page dummy: 1 page of 1 column by 60 lines

    STORIES
    story  length  placed  trimmed  pages  to the writer
    FETE   33      33      0        1      fits

    OPEN SPACE
    page  size    columns  lines
    1     1 x 24  1        37-60

    """)

  var tonight = copy earlier
  picture = Picture { columns: 1, lines: 45 }
  tonight.stories.push(Story { slug: "FIRE", lines: 56, priority: 1, page: 1, picture })
  expect_revision([earlier], tonight, stdout: """
    Page dummy: 1 page of 1 column by 60 lines

    STORIES
    story  length  placed  trimmed  pages  to the writer
    FETE   33      0       33       -      held: no room was found
    FIRE   56      56      0        1      fits, and its picture is dropped

    CHANGES
    kind   name  was  now
    story  FETE  1    -
    story  FIRE  -    1

    Pages to make up again: 1

    """)
}
