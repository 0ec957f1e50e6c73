import ./desk { kept_with, paper, places }
import ./edition { Ad, Page, Story }
import ./plan { Plan }

fn kept_of(tonight: Edition, kept: Kept) -> Plan {
  what_is_kept(tonight, kept, ClosedPages {}).plan()
}

fn two_ads() -> Kept {
  ads: List<Ad> = [
    Ad { name: "Cars", columns: 1, lines: 15 },
    Ad { name: "Bank", columns: 1, lines: 20 },
  ]
  kept_with(Edition { ..paper(2, 2), ads }, ["Bank 2 1 41-60", "Cars 2 1 26-40"])
}

test "an ad keeps its rectangle, even if the ad under it goes" {
  var tonight = two_ads().edition
  expect places(kept_of(tonight, two_ads())) == places(two_ads().plan)
  _ = tonight.ads.pop()
  expect places(kept_of(tonight, two_ads())) == ["Cars 2 1 26-40"]
}

test "an ad loses a place that no longer suits its size, its promises or the flag" {
  var tonight = two_ads().edition
  tonight.pages[1].flag = 25
  expect places(kept_of(tonight, two_ads())).size == 2
  match each(0..6) {
    0 => tonight.ads[0].lines = 14
    1 => tonight.ads[0].page = 1
    2 => tonight.ads[0].section = "Sport"
    3 => tonight.ads[0].side = :right
    4 => tonight.ads[0].edge = :inside
    else => tonight.pages[1].flag = 26
  }

  expect places(kept_of(tonight, two_ads())) == ["Bank 2 1 41-60"]
}

test "of ads that now clash, one that's promised the page stays, or else the edition's first" {
  var tonight = two_ads().edition
  if each(false, true) {
    tonight.rivals = [["Bank", "Cars"]]
  } else {
    tonight.pages[1].ad_limit = 20
  }

  expect places(kept_of(tonight, two_ads())) == ["Cars 2 1 26-40"]
  tonight.ads[1].page = 2
  expect places(kept_of(tonight, two_ads())) == ["Bank 2 1 41-60"]
}

// Its blocks have room for 56, 27 and 37 lines.
fn long_story() -> Kept {
  var earlier = paper(1, 3)
  earlier.pages = List.filled(3, Page { section: "News" })
  earlier.stories = [Story { slug: "TRIAL", lines: 118, section: "News" }]
  kept_with(earlier, ["TRIAL 1 1 1-60", "TRIAL 2 1 1-30", "TRIAL 3 1 1-40"])
}

// Gives the depth of each block, and the lines to trim and to add.
fn poured(lines: Int) -> (List<Int>, Int, Int) {
  var tonight = long_story().edition
  tonight.stories[0].lines = lines
  run = kept_of(tonight, long_story()).runs[0]
  (run.parts.map(part => part.block.rect.lines), run.trimmed, run.added)
}

test poured {
  900 => ([60, 30, 40], 782, 0)
  118 => ([60, 30, 40], 0, 0)
  96  => ([60, 30, 40], 0, 22)
  95  => ([60, 30], 13, 0)
  70  => ([60, 30], 0, 12)
  69  => ([60], 13, 0)
  44  => ([60], 0, 12)
  43  => ([47], 0, 0)
  1   => ([7], 0, 2)
}

test "a shortened block still holds its picture, and only shrinks again with its story" {
  var earlier = paper(3, 1)
  earlier.stories = [Story { slug: "FIRE", lines: 138, picture: Picture { columns: 1, lines: 30 } }]
  kept = kept_with(earlier, ["FIRE 1 1-3 1-60"])
  expect places(kept_of(earlier, kept)) == ["FIRE 1 1-3 1-60"]

  var tonight = earlier
  tonight.stories[0].lines = 10
  expect places(kept_of(tonight, kept)) == ["FIRE 1 1-3 1-34"]

  roomy = kept_with(tonight, ["FIRE 1 1-3 1-60"])
  expect places(kept_of(tonight, roomy)) == ["FIRE 1 1-3 1-60"]
}

test "a story loses a continuation that may no longer be there, and those after" {
  var tonight = long_story().edition
  match each(0..3) {
    0 => tonight.pages[1].flag = 1
    1 => tonight.pages[1].section = "Sport"
    else => tonight.pages.truncate(1)
  }

  expect places(kept_of(tonight, long_story())) == ["TRIAL 1 1 1-60"]
}

test "a story keeps nothing if its picture changes, or it may not start there" {
  var tonight = long_story().edition
  match each(0..4) {
    0 => tonight.stories[0].picture = Picture { columns: 1, lines: 5 }
    1 => tonight.stories[0].page = 2
    2 => tonight.pages[0].section = "Sport"
    else => tonight.pages[0].flag = 1
  }

  expect kept_of(tonight, long_story()).runs[0].is_held()
}

test "a dropped picture may go as its story's length changes, but may not be resized" {
  var earlier = long_story().edition
  earlier.stories[0].picture = Picture { columns: 2, lines: 5 }
  dropped = kept_with(earlier, ["TRIAL 1 1 1-60", "TRIAL 2 1 1-30"], has_pictures: false)

  var tonight = long_story().edition
  tonight.stories[0].lines = 43
  expect places(kept_of(tonight, dropped)) == ["TRIAL 1 1 1-47"]
  tonight.stories[0].picture = Picture { columns: 1, lines: 5 }
  expect kept_of(tonight, dropped).runs[0].is_held()
}

test "a story keeps nothing if a picture that ran is taken out" {
  story = Story { slug: "FIRE", lines: 46, picture: Picture { columns: 1, lines: 10 } }
  kept = kept_with(Edition { ..paper(1, 1), stories: [story] }, ["FIRE 1 1 1-60"])
  tonight = Edition { ..kept.edition, stories: [Story { ..story, picture: none }] }
  expect kept_of(tonight, kept).runs[0].is_held()
}
