// Each test spoils a sound plan, or changes the edition under it, and expects the audit to notice.
import ./advertising { UnplacedAd }
import ./edition { Grid, Page, Picture, Story }
import ./plan as planning

// Acme and Bolt share page 2, with Acme at the outside edge. FLOOD is on page 1.
fn sample() -> Edition {
  Edition {
    grid: Grid { columns: 4, lines: 60 },
    pages: [Page {}, Page {}],
    ads: [Ad { name: "Acme", columns: 2, lines: 30 }, Ad { name: "Bolt", columns: 1, lines: 9 }],
    stories: [Story { slug: "FLOOD", lines: 100 }],
  }
}

test "a sound plan passes" {
  expect find_fault(sample(), planning.lay_out(sample())) is none
}

test "an ad that's lost, repeated or resized is noticed" {
  var plan = planning.lay_out(sample()), tonight = sample()
  match each(0..3) {
    0 => plan.piles[1] = Pile(4, 60, 0)
    1 => plan.unplaced.push(UnplacedAd { ad: tonight.ads[0], obstacle: :no_room })
    else => tonight.ads[0].lines = 31
  }

  expect find_fault(tonight, plan) == :ad_lost_or_repeated
}

test "rivals on one page are noticed" {
  expect find_fault(Edition { ..sample(), rivals: [["Acme", "Bolt"]] }, planning.lay_out(sample()))
    == :rivals_meet
}

test "each broken promise is noticed" {
  placed = planning.lay_out(sample()).piles[1].ads[0]
  ad = placed.booking.ad
  promised = each(
    Ad { ..ad, page: 1 },
    Ad { ..ad, section: "Sport" },
    Ad { ..ad, side: :right },
    Ad { ..ad, edge: :inside },
  )
  booking = Frozen.of(pile.Booking { ad: promised, rivals: [] })
  expect keeps_promises(sample(), placed, 2)
  expect not keeps_promises(sample(), PlacedAd { ..placed, booking }, 2)
}

test "a story that's lost or misplaced is noticed" {
  plan = planning.lay_out(sample())
  expect find_fault(sample(), Plan { ..plan, runs: [] }) == :story_lost_or_repeated

  story = sample().stories[0]
  var run = Run(each(Story { ..story, page: 2 }, Story { ..story, section: "Sport" }))
  run.extend(1, plan.runs[0].parts[0].block)
  expect find_fault(Edition { ..sample(), stories: [run.story] }, Plan { ..plan, runs: [run] })
    == :story_misplaced
}

test "a promised story that's held for a story with no promise is noticed" {
  var plan = planning.lay_out(sample()), tonight = sample()
  rect = plan.runs[0].parts[0].block.rect
  excess = each(0, 1)
  sorry = Story { slug: "SORRY", lines: rect.columns * (rect.lines - 4) + excess, page: 1 }
  tonight.stories.push(sorry)
  plan.runs.push(Run(sorry))
  expect find_fault(tonight, plan) == if excess == 0 { :story_crowded_out } else { none }
}

test "a priority 1 story that's held for a lesser one is noticed, whatever its picture" {
  var plan = planning.lay_out(sample()), tonight = sample()
  rect = plan.runs[0].parts[0].block.rect
  (excess, priority) = (each(0, 1), each(1, 2))
  picture = Picture { columns: 4, lines: 60 }
  fire = Story { slug: "FIRE", lines: rect.columns * (rect.lines - 4) + excess, priority, picture }
  tonight.stories.push(fire)
  plan.runs.push(Run(fire))
  expect find_fault(tonight, plan)
    == if excess == 0 and priority == 1 { :top_story_held } else { none }
}

test "an overlap, an overrun or unmarked space is noticed" {
  var plan = planning.lay_out(sample())
  match each(0..3) {
    0 => plan.open[1].push(Rect { column: 0, line: 59, columns: 1, lines: 1 })
    1 => plan.open[1].push(Rect { column: 0, line: 60, columns: 1, lines: 1 })
    else => _ = plan.open[1].pop()
  }

  expect find_fault(sample(), plan) == :page_not_covered_once
}
