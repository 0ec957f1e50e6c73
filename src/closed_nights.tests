// One night is revised with closed pages, with the whole report or message that the desk expects.
import server/scenarios
import ./command { expect_first_plan, expect_refusal, expect_revision }
import ./edition { Ad, Edition, Grid, Page, Story }

pub fn night(late_ads: List<Ad> = [], late_stories: List<Story> = []) -> Edition {
  ads: List<Ad> = [
    Ad { name: "Bank", columns: 2, lines: 20, page: 2 },
    Ad { name: "Deli", columns: 2, lines: 20, page: 3 },
    Ad { name: "Zoo", columns: 2, lines: 40, page: 4 },
  ]
  stories: List<Story> = [
    Story { slug: "FLOOD", lines: 106, priority: 1, page: 1 },
    Story { slug: "VOTE", lines: 66, priority: 2 },
    Story { slug: "FETE", lines: 66, priority: 4 },
  ]
  Edition {
    grid: Grid { columns: 2, lines: 60 },
    pages: List.filled(4, Page {}),
    ads: ads + late_ads,
    stories: stories + late_stories,
  }
}

const cars = Ad { name: "Cars", columns: 2, lines: 10 }
const fire = Story { slug: "FIRE", lines: 72, priority: 1 }

test "the night's first plan has open space only on its last page" with scenarios {
  expect_first_plan(night(), """
    Page dummy: 4 pages of 2 columns by 60 lines

    ADVERTISEMENTS
    ad    size    page  columns  lines
    Bank  2 x 20  2     1-2      41-60
    Deli  2 x 20  3     1-2      41-60
    Zoo   2 x 40  4     1-2      21-60

    STORIES
    story  length  placed  trimmed  pages  to the writer
    FLOOD  106     106     0        1      fits
    VOTE   66      66      0        2      fits
    FETE   66      66      0        3      fits

    OPEN SPACE
    page  size    columns  lines
    4     2 x 20  1-2      1-20

    """)
}

test "a late ad goes to a page that isn't closed" with scenarios {
  options = each("--closed 3,4", "--closed 4 --closed 3")
  expect_revision([night()], night([cars]), options, """
    Page dummy: 4 pages of 2 columns by 60 lines

    ADVERTISEMENTS
    ad    size    page  columns  lines
    Bank  2 x 20  2     1-2      41-60
    Cars  2 x 10  2     1-2      31-40
    Deli  2 x 20  3     1-2      41-60
    Zoo   2 x 40  4     1-2      21-60

    STORIES
    story  length  placed  trimmed  pages  to the writer
    FLOOD  106     106     0        1      fits
    VOTE   66      52      14       2      trim 14 lines
    FETE   66      66      0        3      fits

    OPEN SPACE
    page  size    columns  lines
    4     2 x 20  1-2      1-20

    CHANGES
    kind   name  was  now
    ad     Cars  -    2
    story  VOTE  2    2

    Pages to make up again: 2

    """)
}

test "a breaking story ousts the least important one that isn't on a closed page" with scenarios {
  expect_revision(
    [night()],
    night([], [fire]),
    "--closed 4,3,4",
    """
      Page dummy: 4 pages of 2 columns by 60 lines

      ADVERTISEMENTS
      ad    size    page  columns  lines
      Bank  2 x 20  2     1-2      41-60
      Deli  2 x 20  3     1-2      41-60
      Zoo   2 x 40  4     1-2      21-60

      STORIES
      story  length  placed  trimmed  pages  to the writer
      FLOOD  106     106     0        1      fits
      VOTE   66      0       66       -      held: no room was found
      FETE   66      66      0        3      fits
      FIRE   72      72      0        2      fits

      OPEN SPACE
      page  size    columns  lines
      4     2 x 20  1-2      1-20

      CHANGES
      kind   name  was  now
      story  VOTE  2    -
      story  FIRE  -    2

      Pages to make up again: 2

      """,
  )
}

test "what only a closed page has room for is left out" with scenarios {
  tonight = night([Ad { ..cars, page: 4 }], [Story { slug: "TIDE", lines: 14 }])
  expect_revision(
    [night()],
    tonight,
    "--closed 4",
    """
      Page dummy: 4 pages of 2 columns by 60 lines

      ADVERTISEMENTS
      ad    size    page  columns  lines
      Bank  2 x 20  2     1-2      41-60
      Deli  2 x 20  3     1-2      41-60
      Zoo   2 x 40  4     1-2      21-60

      UNPLACED ADVERTISEMENTS
      ad    size    why
      Cars  2 x 10  no room was found on the pages that it may go on

      STORIES
      story  length  placed  trimmed  pages  to the writer
      FLOOD  106     106     0        1      fits
      VOTE   66      66      0        2      fits
      FETE   66      66      0        3      fits
      TIDE   14      0       14       -      held: no room was found

      OPEN SPACE
      page  size    columns  lines
      4     2 x 20  1-2      1-20

      Pages to make up again: none

      """,
  )
}

test "writers on closed pages are told the difference, however large" with scenarios {
  var tonight = night()
  tonight.stories[1].lines = 40
  tonight.stories[2].lines = 70
  expect_revision(
    [night()],
    tonight,
    "--closed 2,3",
    """
      Page dummy: 4 pages of 2 columns by 60 lines

      ADVERTISEMENTS
      ad    size    page  columns  lines
      Bank  2 x 20  2     1-2      41-60
      Deli  2 x 20  3     1-2      41-60
      Zoo   2 x 40  4     1-2      21-60

      STORIES
      story  length  placed  trimmed  pages  to the writer
      FLOOD  106     106     0        1      fits
      VOTE   40      40      0        2      add 26 lines
      FETE   70      66      4        3      trim 4 lines

      OPEN SPACE
      page  size    columns  lines
      4     2 x 20  1-2      1-20

      Pages to make up again: none

      """,
  )
}

test "a revision that needs a closed page names the lowest, and saves nothing" with scenarios {
  var changed = night()
  _ = changed.ads.remove(0)
  changed.ads[0].lines = 25
  message = "page 2 is closed, and the revision can't leave it as it is"
  (tonight, closed) = each((changed, "3,2"), (night([], [fire]), "4,3,2"))
  expect_refusal([night()], tonight, "--keep dummies --closed {closed}", 1, message)
}
