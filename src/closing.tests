import ./desk { kept_with, paper, places }
import ./edition { Ad, Edition, Page, Picture, Story }
import ./report
import ./revision { revise }

fn closed(numbers: [Int]) -> ClosedPages { ClosedPages { numbers: Set.of(numbers) } }

// Each inside page has an ad, and page 3 has another and a story.
fn booked() -> Kept {
  ads: List<Ad> = ["Bank", "Cars", "Deli", "Zoo"].map(name => Ad { name, columns: 1, lines: 10 })
  kept_with(Edition { ..paper(1, 4), ads, stories: [Story { slug: "VOTE", lines: 37 }] }, [
    "Bank 2 1 51-60", "Cars 3 1 51-60", "Deli 3 1 41-50", "Zoo 4 1 51-60", "VOTE 3 1 1-40",
  ])
}

test "a revision is refused if a closed page no longer suits the edition" {
  var tonight = booked().edition
  match each(0..12) {
    0 => _ = tonight.ads.remove(1)
    1 => tonight.ads[1].lines = 9
    2 => tonight.ads[1].page = 2
    3 => tonight.rivals = [["Cars", "Deli"]]
    4 => tonight.pages[2].ad_limit = 20
    5 => tonight.pages[2].flag = 1
    6 => tonight.pages.truncate(2)
    7 => tonight.stories.clear()
    8 => tonight.stories[0].page = 1
    9 => tonight.stories[0].section = "Sport"
    10 => tonight.stories[0].picture = Picture { columns: 1, lines: 5 }
    else => tonight.stories[0].slug = "POLL"
  }

  expect revise(tonight, booked(), closed([3])) fails PageClosed { number: 3 }
}

test "the lowest closed page that can't stay is named" {
  var tonight = booked().edition
  tonight.pages.truncate(3)
  expect revise(tonight, booked(), closed([4, 2])) fails PageClosed { number: 4 }
  tonight.pages[1].flag = 1
  expect revise(tonight, booked(), closed([4, 2])) fails PageClosed { number: 2 }
}

test "words may change on a closed page, and anything on the others" {
  var tonight = booked().edition
  tonight.pages[2].section = "Sport"
  tonight.stories[0].headline = "Mayor wins"
  tonight.ads = [tonight.ads[2], tonight.ads[1]]
  expect places(revise(tonight, booked(), closed([3])))
    == ["Cars 3 1 51-60", "Deli 3 1 41-50", "VOTE 3 1 1-40"]
}

fn with_story(earlier: Edition, story: Story) -> Edition {
  Edition { ..earlier, stories: earlier.stories + [story] }
}

test "a closed page's open space goes to no ad, story or continuation" {
  (kept, gone) = (kept_with(paper(1, 4), []), closed([2, 4]))
  gym = Ad { name: "Gym", columns: 1, lines: 60 }
  expect places(revise(Edition { ..paper(1, 4), ads: [gym] }, kept, gone)) == ["Gym 3 1 1-60"]
  expect places(revise(with_story(paper(1, 4), Story { slug: "FIRE", lines: 112 }), kept, gone))
    == ["FIRE 1 1 1-60", "FIRE 3 1 1-60"]
  expect places(
    revise(with_story(paper(1, 4), Story { slug: "FIRE", lines: 9, page: 2 }), kept, gone)
  ) == []
}

test "a story that has ousted another doesn't go on to a closed page" {
  earlier = with_story(paper(1, 2), Story { slug: "FETE", lines: 56 })
  tonight = with_story(earlier, Story { slug: "FIRE", lines: 112, priority: 1 })
  expect places(revise(tonight, kept_with(earlier, ["FETE 1 1 1-60"]), closed([2])))
    == ["FIRE 1 1 1-60"]
}

// One story fills the first four of five pages.
fn trial_night() -> Kept {
  earlier = with_story(paper(1, 5), Story { slug: "TRIAL", lines: 224 })
  kept_with(earlier, [1, 2, 3, 4].map(number => "TRIAL {number} 1 1-60"))
}

test "a story isn't ousted from a closed page, an earlier one or the one that it jumps to" {
  kept = trial_night()
  page = each(1..5)
  (tonight, expected) = each(
    (
      Edition { ..kept.edition, ads: [Ad { name: "Gym", columns: 1, lines: 60, page }] },
      ["Gym 4 1 1-60"] + places(kept.plan)[..3] + ["TRIAL 5 1 1-60"],
    ),
    (
      with_story(kept.edition, Story { slug: "FIRE", lines: 57, page }),
      places(kept.plan)[..3] + ["TRIAL 5 1 1-60", "FIRE 4 1 1-60"],
    ),
  )

  expect places(revise(tonight, kept, closed([2])))
    == if page == 4 { expected } else { places(kept.plan) }
}

fn at_length(lines: Int, numbers: [Int]) -> Plan {
  revise(with_story(paper(1, 5), Story { slug: "TRIAL", lines }), trial_night(), closed(numbers))
}

test "a story that ends on a closed page is neither continued nor shortened" {
  (lines, order) = each((900, "trim 676 lines"), (182, "add 42 lines"))
  plan = at_length(lines, [4])
  expect places(plan) == places(trial_night().plan)
  expect report.instruction(plan.runs[0]) == order
}

test "a story that ends on a later page is continued or shortened there" {
  expect places(at_length(280, [3]))[3..] == ["TRIAL 4 1 1-60", "TRIAL 5 1 1-60"]
  expect places(at_length(182, [3]))[3..] == ["TRIAL 4 1 1-18"]
}

test "a revision is refused sooner than leave a scrap on a closed page, or after its jump" {
  number = each(3, 4)
  expect at_length(181, [number]) fails PageClosed { number }
  expect places(at_length(181, [2])) == places(trial_night().plan)[..3]
}

test "a revision is refused sooner than hold a story that's owed a pinned block" {
  kept = trial_night()
  (page, number) = each((1, 2), (2, 2), (3, 2), (4, 4))
  tonight = with_story(kept.edition, Story { slug: "FIRE", lines: 56, page })
  expect revise(tonight, kept, closed([4, 2])) fails PageClosed { number }
}

// A promised story fills the front, and lesser ones fill pages 2 and 3.
fn full_night() -> Edition {
  stories: List<Story> = ["FLOOD", "VOTE", "FETE"].map(slug => Story { slug, lines: 56 })
  var night = Edition { ..paper(1, 3), stories }
  night.stories[0].page = 1
  night
}

const full: List<Text> = ["FLOOD 1 1 1-60", "VOTE 2 1 1-60", "FETE 3 1 1-60"]

test "a priority 1 story ousts where it can, and is only held if no lesser block would take it" {
  var tonight = with_story(full_night(), Story { slug: "FIRE", lines: 56, priority: 1 })
  kept = kept_with(full_night(), full)
  expect places(revise(tonight, kept, closed([3]))) == [full[0], full[2], "FIRE 2 1 1-60"]
  expect revise(tonight, kept, closed([3, 2])) fails PageClosed { number: 2 }
  tonight.stories[3].lines = 57
  expect places(revise(tonight, kept, closed([3, 2]))) == full
}

test "a page that's owed to a story is named if it's lower than one that has changed" {
  var tonight = with_story(full_night(), Story { slug: "FIRE", lines: 56, page: 2 })
  tonight.pages[2].flag = 1
  expect revise(tonight, kept_with(full_night(), full), closed([2, 3])) fails PageClosed {
    number: 2,
  }
}

test "no page is named for the sake of a story that has lost its own closed page" {
  var tonight = full_night()
  tonight.stories[2].priority = 1
  tonight.pages.truncate(2)
  expect revise(tonight, kept_with(full_night(), full), closed([2, 3])) fails PageClosed {
    number: 3,
  }
}

test "a held story that comes to be owed a pinned block runs cut in space that it had passed up" {
  var earlier = with_story(full_night(), Story { slug: "FIRE", lines: 56, priority: 1 })
  earlier.stories[1].page = 2
  earlier.stories[2].page = 3
  earlier.pages.push(Page { flag: 20 })
  var tonight = copy earlier
  tonight.stories[1].page = none
  expect places(revise(tonight, kept_with(earlier, full), closed([2]))) == full + ["FIRE 4 1 21-60"]
}

test "a pinned block that's under a deeper flag is cut again on its page, ahead of a new ad" {
  kept = trial_night()
  page = each(1, 3)
  var tonight = Edition { ..kept.edition, ads: [Ad { name: "Gym", columns: 1, lines: 50, page }] }
  tonight.pages[page - 1].flag = 10
  plan = revise(tonight, kept, closed([2]))
  expect places(plan)[page - 1] == "TRIAL {page} 1 11-60" and plan.unplaced.size == 1

  tonight.pages[page - 1].flag = 60
  expect revise(tonight, kept, closed([2])) fails PageClosed { number: 2 }
}

// Two stories share the front, and both jump to page 2.
fn two_jumps() -> Kept {
  stories: List<Story> = ["FLOOD", "VOTE"].map(slug => Story { slug, lines: 82 })
  placed: List<Text> = ["FLOOD 1 1 1-60", "FLOOD 2 1 1-30", "VOTE 1 2 1-60", "VOTE 2 2 1-30"]
  kept_with(Edition { ..paper(2, 2), stories }, placed)
}

test "stories that are cut again don't take each other's place" {
  var tonight = two_jumps().edition
  tonight.pages[0].flag = 5
  expect places(revise(tonight, two_jumps(), closed([2])))
    == ["FLOOD 1 1 6-60", "FLOOD 2 1 1-30", "VOTE 1 2 6-60", "VOTE 2 2 1-30"]
}

test "a story that jumps to a closed page may get a picture on the front" {
  var tonight = two_jumps().edition
  tonight.stories[0].picture = Picture { columns: 1, lines: 10 }
  plan = revise(tonight, two_jumps(), closed([2]))
  expect places(plan) == places(two_jumps().plan)
  expect not plan.runs[0].has_dropped_picture() and plan.runs[0].trimmed == 10
}

test "a picture that was dropped on a closed page may change or go, but one that ran may not" {
  picture = Picture { columns: 1, lines: 10 }
  var earlier = with_story(paper(1, 1), Story { slug: "FIRE", lines: 46, picture })
  var tonight = copy earlier
  tonight.stories[0].picture = each(Picture { ..picture, lines: 9 }, none)
  expect revise(tonight, kept_with(earlier, ["FIRE 1 1 1-60"]), closed([1])) fails PageClosed {
    number: 1,
  }

  earlier.stories[0].picture = Picture { columns: 2, lines: 10 }
  dropped = Kept { edition: earlier, plan: revise(earlier, kept_with(paper(1, 1), [])) }
  expect places(revise(tonight, dropped, closed([1]))) == ["FIRE 1 1 1-50"]
}

test "a pinned block gives way to a story that's owed it, if the closed page comes out the same" {
  earlier = with_story(paper(1, 2), Story { slug: "FLOOD", lines: 112 })
  kept = kept_with(earlier, ["FLOOD 1 1 1-60", "FLOOD 2 1 1-60"])
  tonight = with_story(earlier, Story { slug: "FIRE", lines: 17, page: 1 })
  expect places(revise(tonight, kept, closed([2])))
    == ["FLOOD 1 1 21-60", "FLOOD 2 1 1-60", "FIRE 1 1 1-20"]
}
