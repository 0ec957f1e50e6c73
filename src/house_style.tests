// Whole editions are generated, and their plans are held against the rules for stories in NOTES.md.
// The numbers here come from that page, and not from the code's constants.
import ./edition { Edition, Picture, Story }
import ./flow
import ./plan { Plan, lay_out }
import ./rect { Rect }
import ./samples { SomeEdition, build, cramped_nights, tight_nights }
import ./report

// This is the headline where the story starts.
pub fn headline_depth(story: Story, is_lead: Bool = false) -> Int {
  if story.lines < 40 { 3 } else if is_lead { 7 } else { 4 }
}

// Lists the numbers of the pages after this one that are in the story's section.
fn later_pages(tonight: Edition, story: Story, after: Int) -> List<Int> {
  List.filled_by(tonight.pages.size, index => index + 1).filter(number => {
    number > after and (story.section is none or story.section == tonight.pages[number - 1].section)
  })
}

fn first_pages(tonight: Edition, story: Story) -> List<Int> {
  promised = story.page else return later_pages(tonight, story, 0)
  if promised <= tonight.pages.size { [promised] } else { [] }
}

// For each run of columns, lists the rectangle from the flag down to the highest ad.
fn spaces(plan: Plan, number: Int) -> List<Rect> {
  pile = plan.piles[number - 1]
  var found = List<Rect>()
  for column in 0..pile.columns {
    for right in column + 1..=pile.columns {
      below = pile.ads.filter(each => each.rect.column < right and column < each.rect.right())
      bottom = below.map(each => each.rect.line).min() else Int(pile.lines)
      found.push(Rect {
        column,
        line: pile.flag,
        columns: right - column,
        lines: bottom - pile.flag,
      })
    }
  }

  found
}

fn news_space(plan: Plan, numbers: [Int]) -> Int {
  numbers.sum(
    number => spaces(plan, number).filter(rect => rect.columns == 1).sum(rect => rect.lines)
  )
}

// Returns the most lines of text that the story could have in a block as wide as `rect`, below a
// lead's headline and around its picture. Legs have 3 lines or more, and there's little to add.
fn room_as_lead(rect: Rect, story: Story) -> Int {
  columns = story.picture?.columns else 0
  lines = story.picture?.lines else 0
  if columns > rect.columns { return 0 }
  for body in reverse max(lines, 3)..rect.lines - headline_depth(story, is_lead: true) + 1 {
    room = rect.columns * body - columns * lines
    if lines < body < lines + 3 { continue }
    if room - story.lines <= most_to_add(story, rect, story.picture) { return room }
  }

  0
}

fn most_to_add(story: Story, rect: Rect, picture: Picture?) -> Int {
  story.lines / 5 + rect.columns + 3 * (picture?.columns else 1)
}

test "a headline has its depth, and only a story at the top has a lead's" (sample: SomeEdition) {
  tonight = build(sample)
  plan = lay_out(tonight)
  for number in 1..=tonight.pages.size {
    parts = plan.parts_on(number)
    expect parts.count(each => each.part.block.headline_lines == 7) <= 1
    for each in parts {
      block = each.part.block
      if each.part.continued_from is not none or each.run.story.lines < 40 {
        expect block.headline_lines == 3
      } else if block.headline_lines != 4 {
        expect block.headline_lines == 7 and block.rect.line == parts[0].part.block.rect.line
      }
    }
  }
}

test "no waiting story that fits is more important than the lead" (sample: SomeEdition) {
  tonight = build(sample)
  plan = lay_out(tonight)
  for run in plan.runs {
    story = run.story
    for number in first_pages(tonight, story) {
      if run.parts.any(part => part.page < number) { continue }

      // It may have given way to a story that was promised the page.
      if tonight.stories.any(other => other != story and other.page == number) { continue }
      corners = spaces(plan, number)
        .filter(rect => rect.column == 0 or rect.right() == tonight.grid.columns)
      if not corners.any(rect => room_as_lead(rect, story) >= story.lines) { continue }
      expect plan.parts_on(number).any(each => {
        each.part.block.rect.line == tonight.pages[number - 1].flag
          and each.part.block.headline_lines != 4
          and each.run.story.priority <= story.priority
      })
    }
  }
}

test "an end of under 15 lines is trimmed, and a longer one goes on to an empty page" (
  sample: SomeEdition,
) {
  tonight = build(sample)
  plan = lay_out(tonight)
  for run in plan.runs {
    var left = Int(run.story.lines)
    for part in run.parts {
      end = left - part.block.legs().sum(leg => leg.lines)
      left -= part.lines
      if end < 15 {
        expect part.continued_on is none
      } else if later_pages(tonight, run.story, part.page).any(number => is_free(plan, number)) {
        expect part.continued_on is not none
      }
    }
  }
}

test "a continuation carries at least 15 of the story's lines" {
  var least = 500
  for tonight in tight_nights() {
    for part in lay_out(tonight).runs.flat_map(run => run.parts) {
      if part.continued_from is not none { least = min(least, part.lines) }
    }
  }

  expect least == 15
}

// The page has no story, and each column could take a lead's headline, 15 lines and a jump.
fn is_free(plan: Plan, number: Int) -> Bool {
  plan.parts_on(number).is_empty() and spaces(plan, number).all(rect => rect.lines >= 7 + 15 + 1)
}

test "a story that's bound to lose over half is held, unless it has to run" (sample: SomeEdition) {
  tonight = build(sample)
  plan = lay_out(tonight)
  for run in plan.runs {
    story = run.story
    if has_to_run(story) {
      expect not run.is_held() or first_pages(tonight, story).all(number => {
        not is_free(plan, number) or picture_can_wait(tonight, plan, story, number)
      })
    } else if run.parts.first() is some(first) {
      most = first.block.room() + news_space(plan, later_pages(tonight, story, first.page))
      expect 2 * most >= story.lines
    }
  }
}

test "a priority 1 story isn't held while a lesser one has a block that it could start in" {
  for tonight in tight_nights() {
    plan = lay_out(tonight)
    for run in plan.runs.filter(run => run.is_held() and run.story.priority == 1) {
      headline = headline_depth(run.story)
      for number in first_pages(tonight, run.story) {
        expect plan.parts_on(number).all(other => {
          has_to_run(other.run.story) or other.part.block.rect.lines < headline + 3
        })
      }
    }
  }
}

test "a promised story that loses over half has all the room that lesser stories could give it" {
  for tonight in tight_nights() {
    plan = lay_out(tonight)
    for run in plan.runs.filter(run => 0 < 2 * run.placed() < run.story.lines) {
      number = run.story.page else continue
      if plan.parts_on(number).count(each => has_to_run(each.run.story)) > 1 { continue }
      block = run.parts[0].block
      story = Story { ..run.story, picture: block.picture }
      expect spaces(plan, number).all(rect => room_as_lead(rect, story) <= block.room())
    }
  }
}

// For each run of columns, lists the rectangles between the flag, the ads, the blocks of the
// stories that stay and the foot of the page.
fn clear_rects(plan: Plan, number: Int, stays: fn(Story) -> Bool) -> List<Rect> {
  pile = plan.piles[number - 1]
  foot = Rect { column: 0, line: pile.lines, columns: pile.columns, lines: 0 }
  blocks = plan.parts_on(number).filter(each => stays(each.run.story))
  taken = (
    pile.ads.map(each => each.rect) + blocks.map(each => each.part.block.rect) + [foot]
  ).sorted_by(rect => rect.line)
  var found = List<Rect>()
  for column in 0..pile.columns {
    for right in column + 1..=pile.columns {
      var line = Int(pile.flag)
      for rect in taken.filter(rect => rect.column < right and column < rect.right()) {
        found.push(Rect { column, line, columns: right - column, lines: rect.line - line })
        line = max(line, rect.bottom())
      }
    }
  }

  found.filter(rect => rect.lines > 0)
}

test "no clear rectangle would do more for a promised story that's held, or loses over half" {
  set_time_limit(120s)
  for tonight in cramped_nights() {
    plan = lay_out(tonight)
    for run in plan.runs.filter(run => 2 * run.placed() < run.story.lines) {
      number = run.story.page else continue
      if run.parts.first() is some(start) {
        story = Story { ..run.story, picture: start.block.picture }
        expect clear_rects(plan, number, other => other != run.story and has_to_run(other))
          .all(rect => room_as_lead(rect, story) <= start.block.room())
      } else {
        headline = headline_depth(run.story)
        expect clear_rects(plan, number, other => other.page == number)
          .all(rect => rect.lines < headline + 3)
      }
    }
  }
}

fn has_to_run(story: Story) -> Bool { story.priority == 1 or story.page is not none }

test "a writer adds at most a fifth, and a few lines to square off" (sample: SomeEdition) {
  for run in lay_out(build(sample)).runs {
    block = run.parts.last()?.block else continue
    expect run.added <= most_to_add(run.story, block.rect, block.picture)
  }
}

fn picture_can_wait(tonight: Edition, plan: Plan, story: Story, after: Int) -> Bool {
  picture = story.picture else return false
  later = later_pages(tonight, story, after)
  area = story.lines + picture.columns * picture.lines
  story.page is none
    and news_space(plan, later) >= area + area / 10 + 3
    and later.any(number => spaces(plan, number).any(rect => room_as_lead(rect, story) > 0))
}

test "as the pages are made up, a story that can wait for its picture does" (sample: SomeEdition) {
  tonight = build(sample)
  plan = lay_out(tonight)
  for run in flow.place_stories(tonight, plan.piles).runs {
    first = run.parts.first() else continue
    expect first.block.picture == run.story.picture
      or not picture_can_wait(tonight, plan, run.story, first.page)
  }
}

test "a dropped picture is reported, and its story couldn't wait or waited in vain" (
  sample: SomeEdition,
) {
  tonight = build(sample)
  plan = lay_out(tonight)
  text = report.desk_report(tonight, plan)
  for run in plan.runs {
    first = run.parts.first() else continue
    is_dropped = first.block.picture != run.story.picture
    row = text.lines().first_where(line => line.starts_with(run.story.slug)) else panic("no row")
    expect row.trim_suffix(" (no page has its section)").ends_with("its picture is dropped")
      == is_dropped
    if is_dropped and picture_can_wait(tonight, plan, run.story, first.page) {
      headline = headline_depth(run.story)
      expect not first_pages(tonight, run.story)
        .any(number => fits_open_space(plan, number, headline, run.story))
    }
  }
}

// Says whether the page has an open rectangle of this size, however its open space is divided up.
fn has_open_space(plan: Plan, number: Int, columns: Int, lines: Int) -> Bool {
  open = plan.open[number - 1]
  for top in open.map(rect => rect.line) {
    for left in 0..plan.piles[number - 1].columns {
      covered = open.sum(rect => {
        across = min(rect.right(), left + columns) - max(rect.column, left)
        down = min(rect.bottom(), top + lines) - max(rect.line, top)
        max(across, 0) * max(down, 0)
      })

      if covered == columns * lines { return true }
    }
  }

  false
}

fn fits_open_space(plan: Plan, number: Int, headline: Int, story: Story) -> Bool {
  picture_columns = story.picture?.columns else 0
  picture_lines = story.picture?.lines else 0
  area = story.lines + picture_columns * picture_lines
  for columns in max(picture_columns, 1)..=plan.piles[number - 1].columns {
    var body = max(max(area.ceil_div(columns), 3), picture_lines)
    if body > picture_lines { body = max(body, picture_lines + 3) }
    rect = Rect { column: 0, line: 0, columns, lines: headline + body }
    if columns * body - area > most_to_add(story, rect, story.picture) { continue }
    if has_open_space(plan, number, columns, rect.lines) { return true }
  }

  false
}

test "no story or end of 15 lines is left out while open space would take all of it" (
  sample: SomeEdition,
) {
  // With short stories, more are held that would fit.
  var tonight = build(sample)
  divisor = each(1, 8)
  for edit story in tonight.stories { story.lines = Int(story.lines).ceil_div(divisor) }
  expect_open_space_is_used(tonight, lay_out(tonight))
}

test "on a tight night, no story is held while open space would take its text" {
  for tonight in tight_nights() { expect_open_space_is_used(tonight, lay_out(tonight)) }
}

pub fn expect_open_space_is_used(tonight: Edition, plan: Plan) {
  for run in plan.runs {
    story = run.story
    if run.parts.last() is some(last) {
      end = Story { slug: story.slug, lines: run.trimmed + 1 }
      expect run.trimmed < 15
        or not later_pages(tonight, story, last.page)
          .any(number => fits_open_space(plan, number, 3, end))
    } else {
      headline = headline_depth(story)
      for picture in [story.picture, none] {
        expect not first_pages(tonight, story)
          .any(number => fits_open_space(plan, number, headline, Story { ..story, picture }))
      }
    }
  }
}

// The rule only asks this of a space for 15 lines, but a leg of 3 will do.
test "no promised story is held while it could start in open space on its page" {
  set_time_limit(120s)
  for tonight in cramped_nights() + tight_nights() {
    plan = lay_out(tonight)
    for run in plan.runs.filter(run => run.is_held()) {
      headline = headline_depth(run.story)
      expect not has_open_space(plan, run.story.page else continue, 1, headline + 3)
    }
  }
}

fn held_from(tonight: Edition, number: Int) -> Int {
  lay_out(tonight).runs.count(run => run.is_held() and run.story.page == number)
}

test "a page holds no more of its promised stories for having pages after it" {
  set_time_limit(120s)
  for tonight in cramped_nights() {
    for number in 1..tonight.pages.size {
      shorter = Edition { ..tonight, pages: copy tonight.pages[..number] }
      expect held_from(tonight, number) <= held_from(shorter, number)
    }
  }
}

test "the report points out a missing section whenever it costs a story lines" (
  sample: SomeEdition,
) {
  var tonight = build(sample)
  section = each("news", "nwes")
  tonight.stories.push(Story { slug: "TRIAL", lines: 60, page: 1, section })
  plan = lay_out(tonight)
  text = report.desk_report(tonight, plan)
  for run in plan.runs {
    row = text.lines().first_where(line => line.starts_with(run.story.slug)) else panic("no row")
    has_no_section = later_pages(tonight, run.story, 0).is_empty()
    expect row.ends_with("no such page or section") == first_pages(tonight, run.story).is_empty()
    expect row.ends_with(" (no page has its section)")
      == (has_no_section and 0 < run.placed() < run.story.lines)
  }
}
