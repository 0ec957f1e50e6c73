// The rules that must always hold, in the terms that claims use. They're written from NOTES.md,
// and call none of the code that they judge.
import ./edition { Ad, Side }
import ./pile { Pile }

// The outside edge is the left of a left-hand page, and the right of a right-hand one.
pub spec fn is_at_its_edge(ad: Ad, column: Int, page_columns: Int, side: Side) -> Bool {
  edge = ad.edge else return true
  if (edge == :outside) == (side == :left) {
    column == 0
  } else {
    column + ad.columns == page_columns
  }
}

pub spec fn keeps_edges(pile: Pile, side: Side) -> Bool {
  every placed in pile.ads {
    is_at_its_edge(placed.booking.ad, placed.rect.column, pile.columns, side)
  }
}
