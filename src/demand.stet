// What a story asks for when the paper is made up again, going by what an earlier plan gave it.
import ./fitting { Candidate }
import ./run { Run, jump_lines, shortest_part }

pub data Demand {
  earlier: Run,
  least_lines: Int,  // It keeps as much of its room as it takes to place this many.
  is_owed: Bool,  // Room is being made for all of it, on the page where it started.
  may_go_between_ads: Bool = false,  // That room needn't be at one end of the space that's left.
}

// Adds the story's demands on the page with this number to its place in the queue.
pub fn Demand.pressed(self, take waiting: Candidate, number: Int) -> Candidate {
  claim result.story == (old waiting).story and result.picture == (old waiting).picture

  var story = waiting
  later = @earlier.parts.sum(part => if part.page > number { part.lines } else { 0 })
  jump = if later > 0 { jump_lines } else { 0 }
  if story.is_continuation { story.least_room = shortest_part + jump }
  block = @earlier.parts.first_where(part => part.page == number)?.block else return story
  story.is_owed = @is_owed and not story.is_continuation
  story.may_go_between_ads = @may_go_between_ads and story.is_owed

  // One that's owed room only needs a start, since it may have to share with another.
  missing = if story.is_owed { 1 } else { @least_lines - (story.length - story.lines) - later }
  needed = if later > 0 { max(missing, shortest_part) + jump } else { missing }
  if @least_lines == 0 or needed <= 0 { return story }
  story.least_room = max(story.least_room, min(needed, min(block.room(), story.lines)))
  story.must_stay = true
  story.is_due = true
  story.may_drop_picture = block.picture is none

  // A story that expects to jump would refuse a block as small as the one that it had.
  if block.room() < shortest_part + jump_lines { story.later_room = 0 }
  story
}

// What some stories that are owed room still lose. An earlier field matters more.
pub data Cuts {
  over_half: Int = 0,  // This many lose over half their lines.
  trimmed: Int = 0,    // This many lose any.
  severity: Int = 0,   // This is least when they lose equal shares.
  pictures: Int = 0,
}

pub Cuts is Ordered

pub fn Cuts.add(edit self, length: Int, placed: Int, loses_picture: Bool) {
  lost = max(length - placed, 0)
  @over_half += Int(2 * lost > length)
  @trimmed += Int(lost > 0)
  @severity += 1000 * lost * lost / length
  @pictures += Int(loses_picture)
}
