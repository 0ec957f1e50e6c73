// Nights on which a picture is dropped are revised by the real main, on a simulated machine.
import json
import server/scenarios { CommandResult, run_command }
import ./desk { paper }
import ./edition { Edition, Picture, Story }
import ./main as dummy

fn expect_report(tonight: Edition, arguments: Str, stdout: Str) {
  expect run_command(arguments, input: json.encode(tonight)) == CommandResult { stdout }
}

test "nothing moves when a dropped picture is taken out of the edition" with scenarios {
  scenarios.run(dummy.main, autostart: false, () => {
    var tonight = paper(4, 1)
    tonight.stories = [
      Story { slug: "FLOOD", lines: 80, priority: 2 },
      Story { slug: "TRIAL", lines: 200, priority: 2, picture: Picture { columns: 3, lines: 40 } },
      Story { slug: "FETE", lines: 30, priority: 4, picture: Picture { columns: 4, lines: 35 } },
    ]
    expect_report(
      tonight,
      "--out first",
      """
        Page dummy: 1 page of 4 columns by 60 lines

        STORIES
        story  length  placed  trimmed  pages  to the writer
        FLOOD  80      80      0        1      fits
        TRIAL  200     0       200      -      held: no room was found
        FETE   30      30      0        1      fits, and its picture is dropped

        OPEN SPACE
        page  size    columns  lines
        1     3 x 33  2-4      28-60

        """,
    )

    tonight.stories[2].picture = none
    expect_report(
      tonight,
      "--keep first --out second",
      """
        Page dummy: 1 page of 4 columns by 60 lines

        STORIES
        story  length  placed  trimmed  pages  to the writer
        FLOOD  80      80      0        1      fits
        TRIAL  200     0       200      -      held: no room was found
        FETE   30      30      0        1      fits

        OPEN SPACE
        page  size    columns  lines
        1     3 x 33  2-4      28-60

        Pages to make up again: none

        """,
    )
  })
}

test "a late promised story whose picture is dropped ousts another, to run whole" with scenarios {
  scenarios.run(dummy.main, autostart: false, () => {
    var tonight = paper(1, 1)
    tonight.stories = [Story { slug: "FETE", lines: 33, priority: 5 }]
    expect_report(
      tonight,
      "--out first",
      """
        Page dummy: 1 page of 1 column by 60 lines

        STORIES
        story  length  placed  trimmed  pages  to the writer
        FETE   33      33      0        1      fits

        OPEN SPACE
        page  size    columns  lines
        1     1 x 24  1        37-60

        """,
    )

    picture = Picture { columns: 1, lines: 45 }
    tonight.stories.push(Story { slug: "FIRE", lines: 56, priority: 1, page: 1, picture })
    expect_report(
      tonight,
      "--keep first --out second",
      """
        Page dummy: 1 page of 1 column by 60 lines

        STORIES
        story  length  placed  trimmed  pages  to the writer
        FETE   33      0       33       -      held: no room was found
        FIRE   56      56      0        1      fits, and its picture is dropped

        CHANGES
        kind   name  was  now
        story  FETE  1    -
        story  FIRE  -    1

        Pages to make up again: 1

        """,
    )
  })
}
