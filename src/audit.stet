// Checks a finished plan against the edition, for the rules that no single pile or run can keep.
// It's written from the rules and not from the searches, so that a slip in one is caught here.
import ./block { picture_area }
import ./edition { Ad, Edition, Picture, Story }
import ./pile { Pile, PlacedAd }
import ./plan { Plan }
import ./rect { Rect }
import ./run { Part, Run }

pub table Fault          | message: Str {
  ad_lost_or_repeated    | "an ad was lost, changed or repeated"
  rivals_meet            | "rivals share a page"
  promise_broken         | "an ad isn't where it was promised"
  story_lost_or_repeated | "a story was lost, changed or repeated"
  story_misplaced        | "a story is on a page that it can't go on"
  story_crowded_out      | "a promised story is held, while another has the room that it needs"
  top_story_held         | "a priority 1 story is held, while a lesser one has room for it"
  page_not_covered_once  | "something overlaps, runs off a page or isn't accounted for"
}

pub fn find_fault(tonight: Edition, plan: Plan) -> Fault? {
  if not has_every_ad_once(tonight, plan) { return :ad_lost_or_repeated }
  if plan.runs.map(run => run.story) != tonight.stories { return :story_lost_or_repeated }
  if not plan.runs.all(run => is_on_its_pages(tonight, run)) { return :story_misplaced }
  if plan.runs.any(run => is_crowded_out(plan, run)) { return :story_crowded_out }
  if plan.runs.any(run => is_held_for_lesser(tonight, plan, run)) { return :top_story_held }
  if plan.piles.size != tonight.pages.size { return :page_not_covered_once }
  for index, pile in plan.piles {
    if has_rivals(tonight, pile) { return :rivals_meet }
    if not pile.ads.all(placed => keeps_promises(tonight, placed, index + 1)) {
      return :promise_broken
    }

    if not is_covered_once(tonight, plan, index + 1) { return :page_not_covered_once }
  }

  none
}

fn has_every_ad_once(tonight: Edition, plan: Plan) -> Bool {
  var listed: List<Ad> = plan.unplaced.map(each => each.ad)
  for pile in plan.piles { listed.append(pile.ads.map(placed => placed.booking.ad)) }
  listed.sorted_by(ad => ad.name) == tonight.ads.sorted_by(ad => ad.name)
}

fn has_rivals(tonight: Edition, pile: Pile) -> Bool {
  clients = Set.of(pile.ads.map(placed => copy placed.booking.ad.client()))
  tonight.rivals.any(group => Set.of(group).count(name => clients.has(name)) > 1)
}

fn keeps_promises(tonight: Edition, placed: PlacedAd, number: Int) -> Bool {
  ad = placed.booking.ad
  is_left_hand = number % 2 == 0
  touches_left = placed.rect.column == 0
  touches_right = placed.rect.right() == tonight.grid.columns
  if ad.page is some(page) and page != number { return false }
  if ad.section is not none and ad.section != tonight.pages[number - 1].section { return false }
  if ad.side is some(side) and (side == :left) != is_left_hand { return false }
  edge = ad.edge else return true
  if (edge == :outside) == is_left_hand { touches_left } else { touches_right }
}

fn is_on_its_pages(tonight: Edition, run: Run) -> Bool {
  for index, part in run.parts {
    page = tonight.pages.get(part.page - 1) else return false
    if index == 0 and run.story.page is some(promised) {
      if part.page != promised { return false }
    } else if run.story.section is not none and run.story.section != page.section {
      return false
    }
  }

  true
}

fn is_crowded_out(plan: Plan, run: Run) -> Bool {
  promised = run.story.page else return false
  run.is_held()
    and plan.parts_on(promised).any(other => breaks_promise(run.story, other.run.story, other.part))
}

// Says whether rule 7 of NOTES.md forbids holding the story while the other has this part.
pub fn breaks_promise(held: Story, other: Story, part: Part) -> Bool {
  held.page == part.page
    and other.page != part.page
    and takes_whole(part.block.rect, held.lines, held.picture)
}

fn is_held_for_lesser(tonight: Edition, plan: Plan, run: Run) -> Bool {
  if not run.is_held() or run.story.priority > 1 { return false }
  plan.runs.any(other => {
    other.parts.any(part => favors_lesser(tonight, run.story, other.story, part))
  })
}

// The same, for rule 10.
pub fn favors_lesser(tonight: Edition, held: Story, other: Story, part: Part) -> Bool {
  held.priority == 1
    and other.priority > 1
    and other.page is none
    and tonight.may_start(held, part.page - 1)
    and takes_whole(part.block.rect, held.lines, none)
}

// This allows for the smallest headline that the story may have, and for legs of 3 lines or more.
fn takes_whole(rect: Rect, lines: Int, picture: Picture?) -> Bool {
  body = rect.lines - if lines < 40 { 3 } else { 4 }
  if picture is some(size) and (size.columns > rect.columns or size.lines > body) { return false }

  body >= 3 and rect.columns * body >= lines + picture_area(picture)
}

// Going down each column from the flag, each rectangle has to start where the last one ended.
fn is_covered_once(tonight: Edition, plan: Plan, number: Int) -> Bool {
  rects: List<Rect> = plan.piles[number - 1].ads.map(placed => placed.rect)
    + plan.parts_on(number).map(each => each.part.block.rect)
    + plan.open[number - 1]
  var reached = List.filled(tonight.grid.columns, Int(tonight.pages[number - 1].flag))
  for rect in rects.sorted_by(rect => rect.line) {
    if rect.column < 0 or rect.right() > reached.size or rect.lines < 1 { return false }
    for column in rect.column..rect.right() {
      if reached[column] != rect.line { return false }
      reached[column] = rect.bottom()
    }
  }

  reached.all(line => line == tonight.grid.lines)
}
