// Finds room for a story in the blocks of those that give way to it.
//
// Three searches use this, and each has its own way to choose an opening:
// - top_stories.stet, for a held priority 1 story, compares every page where it may start.
// - promised_stories.stet takes the block on the promised page in which its story loses least.
// - ousting.stet, in a revision, frees all that it may and then gives back what it can spare,
//   since the dummies are already out.
import ./block { Block }
import ./edition { Edition, Story }
import ./leftovers
import ./rect { Rect, overlap }
import ./run { Run }

// The stories that give way.
pub type Yielders =
  | lesser             // They have no promised page, and don't have priority 1.
  | not_promised(Int)  // They weren't promised the page with this number, whatever their priority.

// These are all that ever give way to a promised or priority 1 story.
pub fn Yielders.to(story: Story) -> Yielders {
  if story.page is some(number) { :not_promised(number) } else { :lesser }
}

fn Yielders.has(self, other: Story) -> Bool {
  match self {
    :lesser => not other.is_essential()
    :not_promised(number) => other.page != number
  }
}

// A block that may be given up. `story` is an index into the edition's stories.
pub data Occupant { story: Size, rect: Rect }

// A block for the story on the page with this index, and those that have to go for it.
pub data Opening { page: Size, block: Block, ousted: List<Occupant> }

// Lists the yielders' blocks by page. A page where the story may not start has none.
pub fn occupants_by_page(
  tonight: Edition,
  runs: [Run],
  story: Story,
  yielders: Yielders,
) -> List<List<Occupant>> {
  var pages = List.filled(tonight.pages.size, List<Occupant>())
  for other, run in runs {
    if not yielders.has(run.story) { continue }
    for part in run.parts {
      if not tonight.may_start(story, part.page - 1) { continue }
      pages[part.page - 1].push(Occupant { story: other, rect: part.block.rect })
    }
  }

  pages
}

// Lists the largest spaces that there would be if these occupants were gone.
pub fn spaces_with(open: [Rect], freed: [Occupant]) -> List<Rect> {
  leftovers.largest_spaces(open + freed.map(each => each.rect))
}

// Tries the open space, and then adds the occupants' blocks to it one at a time, the least
// important first. Each time, `pick` may choose a block from the largest spaces.
pub fn freeing_in_turn(
  tonight: Edition,
  page: Size,
  open: [Rect],
  occupants: [Occupant],
  pick: fn([Rect]) -> Block?,
) -> List<Opening> {
  claim every each in result { each.page == page }

  order = occupants.sorted_by(each => -tonight.stories[each.story].priority)
  var found = List<Opening>()
  for count in 0..=order.size {
    block = pick(spaces_with(open, order[..count])) else continue
    ousted = order[..count].filter(each => overlap(each.rect, block.rect) is not none)
    found.push(Opening { page, block, ousted })
  }

  found
}
