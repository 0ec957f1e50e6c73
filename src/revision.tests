// Whole editions are generated and revised, and held against the rules in NOTES.md.
import random
import ./block { Block }
import ./changes
import ./desk
import ./edition { Ad, Picture, Story }
import ./house_style
import ./overview
import ./plan { lay_out }
import ./plan_file
import ./rect { Rect, overlap }
import ./report
import ./run { Run }
import ./samples { SomeEdition, build, cramped_nights, hours_later, tight_nights }

// Any of the writers may have done as told, by the bits of `obeying`.
fn expect_nothing_moves(kept: Kept, obeying: u8, closed: ClosedPages = ClosedPages {}) {
  same = revise(kept.edition, kept, closed)
  expect report.revision_report(kept.edition, same, kept)
    == report.desk_report(kept.edition, kept.plan) + "\nPages to make up again: none\n"
  expect overview.overview_sheet(kept.edition, same, 40)
    == overview.overview_sheet(kept.edition, kept.plan, 40)

  expect_orders_move_nothing(kept, closed, obeying, :length)
  if kept.plan.runs.any(run => run.has_dropped_picture()) {
    for orders in [Orders.picture, :both] {
      expect_orders_move_nothing(kept, closed, obeying, orders)
    }
  }
}

// A dummy may give a writer two orders, and either may be carried out without the other.
type Orders = length | picture | both

fn expect_orders_move_nothing(kept: Kept, closed: ClosedPages, obeying: u8, orders: Orders) {
  var tonight = kept.edition
  obeys = List.filled_by(tonight.stories.size, index => {
    ((obeying >> (index % 8)) & 1) == 1 and not kept.plan.runs[index].is_held()
  })

  for index, run in kept.plan.runs {
    if not obeys[index] { continue }
    edit story = tonight.stories[index]
    if orders != :picture { story.lines = run.story.lines - run.trimmed + run.added }
    if orders != :length { story.picture = run.parts[0].block.picture }
  }

  plan = revise(tonight, kept, closed)
  expect desk.places(plan) == desk.places(kept.plan)
  expect changes.pages_to_make_up(plan, kept).is_empty()
  for index, run in plan.runs {
    if not obeys[index] { continue }
    expect orders == :picture or report.instruction(run) == "fits"
    expect orders == :length or not run.has_dropped_picture()
  }
}

test "nothing moves if the edition is unchanged, or writers have done as told" (
  sample: SomeEdition,
  obeying: u8,
) {
  tonight = build(sample)
  expect_nothing_moves(Kept { edition: tonight, plan: lay_out(tonight) }, obeying)
}

test "nothing moves on a tight night, when all the writers have done as told" {
  for tonight in tight_nights() {
    expect_nothing_moves(Kept { edition: tonight, plan: lay_out(tonight) }, 255)
  }
}

// Revises the night three times over, each time from the plan as it was saved.
fn check_revisions(first: Edition, seed: u32) {
  var kept = plan_file.decode(plan_file.encode(first, lay_out(first)))
  for round in 0..3 {
    tonight = hours_later(kept.edition, seed +% u32(1000 * round))
    plan = revise(tonight, kept)
    expect_ads_are_kept(tonight, plan, kept)
    for run in plan.runs { expect_story_is_kept(tonight, plan, kept, run) }
    expect changes.pages_to_make_up(plan, kept)
      == tonight.page_indexes().map(page => page + 1).filter(number => {
        number > kept.edition.pages.size or cells(plan, number) != cells(kept.plan, number)
      })

    // A continuation of just 15 lines can't spare a jump line, whatever space is open.
    runs = plan.runs.filter(run => run.parts.size < 2 or run.parts.last()?.lines != 15)
    house_style.expect_open_space_is_used(tonight, Plan { ..plan, runs })
    kept = plan_file.decode(plan_file.encode(tonight, plan))
    expect_nothing_moves(kept, u8.wrap(seed))
  }
}

test "revisions keep what they must, list the pages that differ, and then stay put" (
  sample: SomeEdition,
  seed: u32,
) {
  check_revisions(samples.with_booked_rivals(build(sample)), seed)
}

test "on tight nights, revisions keep what they must, list the pages that differ, and stay put" {
  set_time_limit(120s)
  for seed, tonight in tight_nights() { check_revisions(tonight, u32(seed)) }
}

// The last story is late, and may oust others. An ad or a promised story may have come in with it.
fn with_late_picture(earlier: Edition, seed: u32) -> Edition {
  var rng = random.new(seed), tonight = earlier
  (columns, page) = (tonight.grid.columns, 1 + rng.below(tonight.pages.size))
  match rng.below(4) {
    0 => tonight.ads.push(Ad { name: "late ad", columns: 1, lines: 1 + rng.below(30), page })
    1 => tonight.stories.push(Story { slug: "late brief", lines: 1 + rng.below(60), page })
    else => {}
  }

  tonight.stories.push(Story {
    slug: "late story",
    lines: 1 + rng.below(60 * columns),
    priority: 1,
    picture: Picture { columns: 1 + rng.below(columns), lines: 5 + rng.below(50) },
    page: if rng.below(4) == 0 { none } else { page },
  })

  tonight
}

test "a late story whose picture is dropped gets the room that it would if sent with none" {
  set_time_limit(120s)
  var dropped = 0
  for seed, first in tight_nights() + cramped_nights() {
    kept = Kept { edition: first, plan: lay_out(first) }
    var tonight = with_late_picture(first, u32(seed))
    late = tonight.stories.size - 1
    run = revise(tonight, kept).runs[late]
    if not run.has_dropped_picture() { continue }

    dropped += 1
    tonight.stories[late].picture = none
    expect run.parts == revise(tonight, kept).runs[late].parts
  }

  expect dropped >= 200
}

fn closed_by_bits(earlier: Edition, bits: u8) -> ClosedPages {
  pages = earlier.page_indexes().filter(page => ((bits >> (page % 8)) & 1) == 1)
  ClosedPages { numbers: Set.of(pages.map(page => page + 1)) }
}

// Revises the night three times over, with other pages closed each time. Returns how many of those
// revisions were made, and changed an open page while another was closed.
fn check_closed_revisions(first: Edition, seed: u32) -> Int {
  var kept = Kept { edition: first, plan: lay_out(first) }, rng = random.new(seed), made = 0
  for round in 0..3 {
    closed = closed_by_bits(kept.edition, u8(rng.below(256)))
    expect_nothing_moves(kept, u8.wrap(seed), closed)
    tonight = hours_later(kept.edition, seed +% u32(1000 * round))
    plan = revise(tonight, kept, closed) catch e {
      expect closed.has(e.number)
      continue
    }

    for number in closed.numbers {
      expect cells(plan, number) == cells(kept.plan, number)
      expect plan.open[number - 1] == kept.plan.open[number - 1]
    }

    expect_ads_are_kept(tonight, plan, kept)
    if not closed.numbers.is_empty() and not changes.pages_to_make_up(plan, kept).is_empty() {
      made += 1
    }

    kept = plan_file.decode(plan_file.encode(tonight, plan))
    expect_nothing_moves(kept, u8.wrap(seed))
  }

  made
}

test "revisions leave closed pages as they were, and then stay put" (
  sample: SomeEdition,
  seed: u32,
) {
  _ = check_closed_revisions(samples.with_booked_rivals(build(sample)), seed)
}

test "on tight nights, plenty of revisions are made, and leave closed pages as they were" {
  set_time_limit(120s)
  var made = 0
  for seed, tonight in tight_nights() { made += check_closed_revisions(tonight, u32(seed)) }
  expect made > 100
}

test "a revision isn't refused for closing the pages that it would have left alone" {
  set_time_limit(120s)
  for seed, first in tight_nights() {
    kept = Kept { edition: first, plan: lay_out(first) }
    tonight = hours_later(first, u32(seed))
    plan = revise(tonight, kept)
    numbers = first.page_indexes().map(page => page + 1).filter(number => {
      number <= tonight.pages.size and cells(plan, number) == cells(kept.plan, number)
    })

    revised = revise(tonight, kept, ClosedPages { numbers: Set.of(numbers) })
    for number in numbers { expect cells(revised, number) == cells(plan, number) }
  }
}

// Says what's pasted on each cell of the page.
fn cells(plan: Plan, number: Int) -> Map<(Int, Int), Text> {
  pile = plan.piles[number - 1]
  var things: List<(Rect, Text)> = [
    (Rect { column: 0, line: 0, columns: pile.columns, lines: pile.flag }, "flag"),
  ]
  for placed in pile.ads { things.push((placed.rect, "ad: {placed.booking.ad.name}")) }
  for run in plan.runs {
    for part in run.parts.filter(part => part.page == number) {
      (block, slug) = (part.block, run.story.slug)
      things.push((block.rect, "{slug} to {part.continued_on else 0}"))
      things.push((block.headline_rect(), "{slug} from {part.continued_from else 0}"))
      if block.picture_rect() is some(picture) { things.push((picture, "picture")) }
    }
  }

  var found = Map<(Int, Int), Text>()
  for (rect, what) in things {
    for column in rect.column..rect.right() {
      for line in rect.line..rect.bottom() { found[(column, line)] = what }
    }
  }

  found
}

fn place_of(plan: Plan, name: Str) -> (Int, Rect)? {
  for page, pile in plan.piles {
    placed = pile.ads.first_where(each => each.booking.ad.name == name) else continue
    return (page + 1, placed.rect)
  }

  none
}

fn still_suits(tonight: Edition, ad: Ad, number: Int, rect: Rect) -> Bool {
  page = tonight.pages.get(number - 1) else return false
  is_left_hand = number % 2 == 0
  is_at_left = (ad.edge == :outside) == is_left_hand
  (ad.columns == rect.columns and ad.lines == rect.lines)
    and rect.line >= page.flag
    and (ad.page else number) == number
    and (ad.section is none or ad.section == page.section)
    and (ad.side is none or (ad.side == :left) == is_left_hand)
    and (ad.edge is none
      or rect.column == if is_at_left { 0 } else { tonight.grid.columns - rect.columns })
}

// This works out from NOTES.md which ads stay. Any other that runs has to rest on something.
fn expect_ads_are_kept(tonight: Edition, plan: Plan, kept: Kept) {
  for index, page in tonight.pages {
    number = index + 1
    var staying = List<Ad>()
    for ad in tonight.ads.filter(ad => ad.page == number)
        + tonight.ads.filter(ad => ad.page != number) {
      (was_on, rect) = place_of(kept.plan, ad.name) else continue
      if was_on != number or not still_suits(tonight, ad, number, rect) { continue }
      together = staying + [ad]
      has_rivals = tonight.rivals.any(group => {
        Set.of(group).count(name => together.any(each => each.client() == name)) > 1
      })

      space = tonight.grid.columns * (tonight.grid.lines - page.flag)
      if has_rivals or 100 * together.sum(each => each.area()) > page.ad_limit * space { continue }
      expect place_of(plan, ad.name) == (number, rect)
      staying.push(ad)
    }

    ads = plan.piles[index].ads
    for placed in ads.filter(each => not staying.has(each.booking.ad)) {
      below = Rect { ..placed.rect, line: placed.rect.bottom(), lines: 1 }
      expect below.line == tonight.grid.lines
        or ads.any(other => overlap(other.rect, below) is not none)
    }
  }
}

// A start that still suits the story is only given up to an ad, or a story that it gives way to.
fn expect_story_is_kept(tonight: Edition, plan: Plan, kept: Kept, run: Run) {
  story = run.story
  earlier = kept.plan.runs.first_where(each => each.story.slug == story.slug) else return
  start = earlier.parts.first() else return
  page = tonight.pages.get(start.page - 1) else return
  if story.picture != earlier.story.picture or start.block.rect.line < page.flag { return }
  if not tonight.may_start(story, start.page - 1) { return }

  if run.parts.first() is some(first) and first.page == start.page {
    is_shortened =
      story.lines < earlier.story.lines and first.block.rect.lines < start.block.rect.lines
    rect = if is_shortened {
      Rect { ..first.block.rect, lines: start.block.rect.lines }
    } else {
      first.block.rect
    }

    if start.block == (Block { ..first.block, rect }) { return }
  }

  is_under = plan.piles[start.page - 1].ads.any(placed => {
    overlap(placed.rect, start.block.rect) is not none
  })

  expect is_under or plan.parts_on(start.page).any(other => {
    gives_way_to(story, other.run.story)
      and other.part.continued_from is none
      and overlap(other.part.block.rect, start.block.rect) is not none
  })
}

fn gives_way_to(story: Story, other: Story) -> Bool {
  if other.page is not none { return story.page != other.page }
  other.priority == 1 and story.priority > 1 and story.page is none
}
