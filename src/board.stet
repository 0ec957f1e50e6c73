// A paper that's pasted up one ad or block at a time. It refuses whatever would break a rule, so
// neither a saved plan nor the searches of a revision have to be trusted.
import ./advertising { AdPlan }
import ./block { Block }
import ./edition { Ad, Edition, Picture }
import ./fitting
import ./leftovers
import ./pile { Booking, Pile }
import ./plan { Plan }
import ./rect { Cell, Rect, is_within, overlap, without }
import ./rules
import ./run { Run, shortest_part }

pub type Board {
  pub readonly tonight: Frozen<Edition>,
  pub readonly piles: List<Pile>,               // There's one for each page.
  pub readonly waiting: List<Frozen<Booking>>,  // These ads have no place. The hardest is first.
  pub readonly runs: List<Run>,                 // There's one for each story.
  pub readonly open: List<List<Rect>>,          // There's a list for each page.

  // The stories at these indexes have had their pictures set aside.
  text_only: Set<Int> = Set(),
}
  claim rules.suit_pages(@tonight, @piles)
  claim every booking in @waiting { rules.names_its_rivals(@tonight, booking) }
  claim every ad: Ad {
    rules.times_placed(@piles, ad) + rules.times_booked(@waiting, ad) == @tonight.ads.count_of(ad)
  }
  claim rules.accounts_for_stories(@tonight, @runs)
  claim every run in @runs { rules.has_no_scrap(run) }
  claim @open.size == @piles.size
    and every page, open in @open { rules.is_covered_once(@piles[page], @runs, open, page) }

pub spec fn Board.is_for(self, tonight: Edition) -> Bool { identical(@tonight.value, tonight) }

// It's for the same edition, and ads have only been added.
pub spec fn Board.follows(self, earlier: Board) -> Bool {
  @is_for(earlier.tonight) and rules.moves_no_ad(earlier.piles, @piles)
}

// It's for the same edition, and only stories have changed.
pub spec fn Board.has_ads_of(self, earlier: Board) -> Bool {
  @is_for(earlier.tonight) and identical(@piles, earlier.piles)
}

// Every page is blank, every ad is waiting and every story is held.
pub fn Board.new(tonight: Edition) -> Board {
  claim result.is_for(tonight)

  piles = List.filled_by(tonight.pages.size, page => advertising.empty_pile(tonight, page))
  bookings = tonight.ads.map(ad => Frozen.of(Booking.of(tonight, ad)))
  Board {
    tonight: Frozen.of(tonight),
    piles,
    waiting: advertising.hardest_first(tonight, bookings),
    runs: tonight.stories.map(story => Run(story)),
    open: piles.map(pile => blank_space(pile)),
  }
}

fn blank_space(pile: Pile) -> List<Rect> {
  lines = pile.lines - pile.flag
  if lines > 0 {
    [Rect { column: 0, line: pile.flag, columns: pile.columns, lines }]
  } else {
    []
  }
}

// Here and below, `page` is an index into the edition's pages. Returns false unless the ad is
// waiting, the space is open, and the place suits its size, promises, rivals and the ad limit.
pub fn Board.put_ad(edit self, name: Str, page: Int, rect: Rect) -> Bool {
  claim @follows(old self)

  at = @waiting.find_where(booking => booking.ad.name == name) else return false
  if not 0 <= page < @piles.size or not is_within(rect, @open[page]) { return false }
  @piles[page] =
    advertising.added_at(@tonight, page, @piles[page], @waiting[at], rect) else return false
  @open[page] = without(@open[page], rect)
  _ = @waiting.remove(at)
  true
}

// Pours the story at `index` into one more block. Returns false unless the space is open, the story
// may run there, and no continuation would be a scrap.
pub fn Board.put_block(edit self, index: Size, page: Int, block: Block) -> Bool {
  if not 0 <= page < @piles.size or not is_within(block.rect, @open[page]) { return false }
  if not can_take(@tonight, @runs[index], page, block) { return false }
  @runs[index].extend(page + 1, block)
  @open[page] = without(@open[page], block.rect)
  true
}

fn can_take(tonight: Edition, run: Run, page: Size, block: Block) -> Bool {
  if not fitting.is_headline_depth(block.headline_lines) { return false }
  if not fitting.is_well_formed(block) { return false }
  last = run.parts.last()
    else return tonight.may_start(run.story, page)
      and (block.picture is none or block.picture == run.story.picture)

  last.page <= page
    and tonight.is_in_section(run.story, page)
    and block.picture is none
    and min(run.lines_to_place(), block.room()) >= shortest_part
    and run.can_spare_a_jump()
}

// From now on, these stories are placed as if they'd been sent with no picture.
pub fn Board.set_pictures_aside(edit self, indexes: [Int]) {
  claim @has_ads_of(old self)

  @text_only.extend(indexes)
}

// This is the picture to look for room for. The story may still have to drop it.
pub fn Board.picture_to_place(self, index: Size) -> Picture? {
  if @text_only.has(index) { none } else { @runs[index].story.picture }
}

// Opens up the story's blocks on this page and the later ones.
pub fn Board.take_back(edit self, index: Size, page: Int = 0) {
  while @runs[index].parts.any(part => part.page > page) {
    part = @runs[index].retract()
    @open[part.page - 1].push(part.block.rect)
  }
}

// Ousts the stories that have any of this rectangle. They keep their parts on earlier pages.
pub fn Board.clear(edit self, page: Size, rect: Rect) {
  for index in 0..@runs.size {
    part = @runs[index].parts.first_where(part => part.page == page + 1) else continue
    if overlap(part.block.rect, rect) is not none { @take_back(index, page) }
  }
}

// Cutting leaves open space in small pieces. This marks it in large ones, or as it was marked
// `earlier` if it's the same space.
pub fn Board.tidy_open_space(edit self, earlier: [List<Rect>]) {
  claim @has_ads_of(old self)

  for page, edit open in @open {
    was = earlier.get(page) else []
    is_same = leftovers.largest_spaces(was) == leftovers.largest_spaces(open)
    open = leftovers.redrawn(open, if is_same { was } else { [] })
  }
}

pub fn Board.plan(self) -> Plan {
  ads = AdPlan.of(@tonight, @piles, @waiting.map(booking => booking.ad))
  Plan { piles: ads.piles, unplaced: ads.unplaced, runs: @runs, open: @open }
}
