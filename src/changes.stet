// What differs between a kept plan and its revision. It only looks at the two finished plans.
import ./block { Block }
import ./edition { Edition }
import ./pile { Pile }
import ./plan { Plan }
import ./plan_file { Kept }
import ./rect { Rect }
import ./rules
import ./run { Part, Run }

// An ad or a story whose rectangles differ, with the numbers of its pages.
pub data Change { name: Text, was: List<Int>, now: List<Int> }

// For each name, in the edition's order, these are its rectangles with their pages' numbers.
type Places = Map<Text, List<(Int, Rect)>>

pub fn to_ads(tonight: Edition, plan: Plan, kept: Kept) -> List<Change> {
  differences(ad_places(kept.edition, kept.plan), ad_places(tonight, plan))
}

pub fn to_stories(plan: Plan, kept: Kept) -> List<Change> {
  differences(story_places(kept.plan), story_places(plan))
}

fn ad_places(tonight: Edition, plan: Plan) -> Places {
  var places = Places()
  for ad in tonight.ads { places[ad.name] = [] }
  for page, pile in plan.piles {
    for placed in pile.ads { places[placed.booking.ad.name] = [(page + 1, placed.rect)] }
  }

  places
}

fn story_places(plan: Plan) -> Places {
  var places = Places()
  for run in plan.runs {
    places[run.story.slug] = run.parts.map(part => (part.page, part.block.rect))
  }

  places
}

// Those that have left the edition come last.
fn differences(before: Places, after: Places) -> List<Change> {
  var found = List<Change>()
  for name in after.keys() + before.keys().filter(name => not after.has(name)) {
    (was, now) = (before.get(name) else [], after.get(name) else [])
    if was != now {
      found.push(Change { name, was: was.map(place => place.0), now: now.map(place => place.0) })
    }
  }

  found
}

// All that's pasted up on a page. The text in its legs may change without that being redone.
type PasteUp { flag: Int, ads: List<(Text, Rect)>, parts: List<PastedPart> }
type PastedPart { slug: Text, block: Block, continued_from: Int?, continued_on: Int? }

spec fn shows_ads(ads: [(Text, Rect)], pile: Pile) -> Bool {
  (every placed in pile.ads {
    any ad in ads { ad.0 == placed.booking.ad.name and ad.1 == placed.rect }
  })
    and every ad in ads {
      any placed in pile.ads { ad.0 == placed.booking.ad.name and ad.1 == placed.rect }
    }
}

spec fn PastedPart.is_of(self, run: Run, part: Part) -> Bool {
  @slug == run.story.slug
    and @block == part.block
    and @continued_from == part.continued_from
    and @continued_on == part.continued_on
}

spec fn shows_parts(parts: [PastedPart], runs: [Run], number: Int) -> Bool {
  (every run in runs {
    every part in run.parts {
      if part.page == number {
        any each in parts { each.is_of(run, part) }
      }
    }
  })
    and every each in parts {
      any run in runs {
        any part in run.parts { part.page == number and each.is_of(run, part) }
      }
    }
}

fn paste_up(plan: Plan, page: Size) -> PasteUp? {
  claim (result is not none) == (page < plan.piles.size)
  claim if result is some(pasted) {
    pasted.flag == plan.piles[page].flag
      and shows_ads(pasted.ads, plan.piles[page])
      and shows_parts(pasted.parts, plan.runs, page + 1)
  }

  pile = try plan.piles.get(page)
  ads: List<(Text, Rect)> = pile.ads.map(placed => (placed.booking.ad.name, placed.rect))
  parts = plan.parts_on(page + 1).map(each => PastedPart {
    slug: each.run.story.slug,
    block: each.part.block,
    continued_from: each.part.continued_from,
    continued_on: each.part.continued_on,
  })

  PasteUp { flag: pile.flag, ads: ads.sorted_by(ad => ad.0), parts }
}

// A page that only one of the plans has differs too.
pub fn differs(plan: Plan, kept: Kept, number: Int) -> Bool {
  claim if not result and 1 <= number <= kept.plan.piles.size {
    rules.has_all_of(plan, kept.plan, number) and rules.has_all_of(kept.plan, plan, number)
  }

  paste_up(plan, number - 1) != paste_up(kept.plan, number - 1)
}

// Lists the numbers of tonight's pages that are new, or differ from the kept plan's.
pub fn pages_to_make_up(plan: Plan, kept: Kept) -> List<Int> {
  List.filled_by(plan.piles.size, page => page + 1).filter(number => differs(plan, kept, number))
}
