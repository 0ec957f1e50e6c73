# Notes

## Open questions
- Should a promised story try the room between ads before any ad moves for it, or when it keeps
  half its lines without? The ticket allows it any rectangle, but a run with none of its faults
  keeps its plan. So today that room is a last resort, for a story that would still lose over half.
- If a page takes only one of two promised stories of equal priority, may room on a later page
  decide which? The ticket says that such room never gets one held, but one is held either way.
  Today the plan isn't changed just to hold the other.

## Rules that must always hold
1. Every ad appears once, at its booked size, or is reported as unplaced.
2. Declared rivals never share a page.
3. An ad that runs is where it was promised.
4. A story's placed and trimmed lines add up exactly to its length, and a writer who trims or adds
   as told fills the space exactly.
5. A continuation always points forward, to the page where the story really goes on.
6. Nothing overlaps or runs off the page, and all the space that's left is marked as open.
7. A promised story is never held while a story that wasn't promised its page has a block there that
   could take it whole, with its headline and picture.
8. Making room for a story never costs an ad its place in the paper, or moves it to the front page.
9. No continuation carries fewer than 15 written lines. Its headline, its jump line and any lines to
   add don't count.
10. A priority 1 story is never held while a less important story with no promised page has a block
    that could take all its text and its headline, on a page where it may start.
11. If the edition is unchanged, or writers have only done as told, a revision moves nothing, brings
    nothing in and takes nothing out, and stories that were trimmed or added to as told fit. Taking
    out a picture that the kept plan had dropped is doing as told.
12. A page that a revision doesn't list to make up again has everything where the kept plan had it.
13. A closed page has everything where the kept plan had it.
14. A run that's refused leaves the output folder as it was.
15. No edition is accepted with two advertisers whose names differ only in spaces.
16. In a first plan, a promised story is never held while an open space on its page could take a
    block with its headline and 15 of its lines.

All but the last hold in a revision too, whatever the folder contains.

## Other rules
**The edition**
- An unknown field, a repeated ad name or slug, or a rival that's no ad's advertiser is refused. So
  is an advertiser, or a page's section, that's spelled in two ways. README.md says which spellings
  are one name. A plan that was saved with both can still be revised, for a corrected edition.
- A grid has at most 100 columns, and any other measure is at most 1,000,000, so that areas can't
  overflow. Lists have no limit.
- Page 1 is a right-hand page.

**Ads**
- Ads are placed before stories. Those with the fewest pages to choose from go first, and then the
  largest. A placed ad may be moved to let another in, but is never dropped for it.
- An ad goes on the page that the news needs least, and on the front only as a last resort.
- If a promised story would be held or lose over half, ads move off its page until it fits whole or
  no more can, within their promises, rivals and ad limits. They stay if other stories' giving way
  is enough. An ad that moves may cut into a story that was promised another page.
- Room that ads leave when they move for a story goes to unplaced ads, unless it's on the front or a
  promised story would lose by it.
- An ad rests on the foot of the page or on another ad. It overhangs only if no solid pile is found,
  and the hollow is then open space, unless a story that's left out can use it.
- An ad whose promise can't be kept is reported as unplaced, and the desk decides.
- One advertiser's ads may share a page, and rivals may face each other across a spread.

**Stories**
- A page is led by the most important waiting story that fits. Lower down, a less important one may
  go ahead of its turn if it suits the space. A continuation that can wait has no claim to the lead.
- A story with no section can go on any page. One that's promised a page starts there or is held,
  and continues in its own section.
- If a promised story would be held, those that weren't promised its page give way, whatever their
  priorities, and so do continuations. They make room for all of it if they can, and the lead stays
  the lead unless that would cost a promised story more.
- Stories that were promised one page are cut to share it, if one would otherwise be held.
- A story that expects to jump starts with 15 lines or more. But sooner than be held, a promised one
  starts in a block of any size, once ads have moved as far as they can. So room on a later page
  doesn't get it held, unless it could only run in the place of an equally or more important
  promised story.
- A promised story that would lose over half its lines, counting its continuations, gets room in the
  same way, even if it will still lose over half. The room goes to it first, and it keeps a picture
  that it had, however little text that leaves. Room is only made on its promised page, and not
  where it continues. Losing exactly half moves nothing.
- That room may be any rectangle on its page that's clear of the flag, the ads and the stories that
  don't give way. But a story only goes looking between ads if it would still be held or lose over
  half once others have given way, and ads have moved, for a place at the edge of the space.
- To save a cut story, no other promised or priority 1 story is newly held, or newly cut by over
  half. If several are cut, as many as can keep half, and then as many as can run whole. A priority
  1 story that's already cut by over half has no least length.
- Sooner than hold a priority 1 story, less important stories with no promised page give way on a
  page where it may start, and so do their continuations. They make room for all its text if they
  can, and the least important go first. It keeps its picture if that room takes both. Unless it was
  promised a page, no ad moves for it. If the pages are made up without it, and no lesser story is
  on its pages, it stays held unless open space takes all its text.
- A headline is 7 lines deep for a lead, 3 for a continuation or a story of under 40 lines, and
  otherwise 4. "Continued on" takes one line. None of these count in a story's length.
- An end of fewer than 15 lines is trimmed, and not continued. With no room for 15, a story ends in
  the part before, with text in place of the jump line. A continuation with room for just 15 can't
  spare a jump line, so it's the last.
- A page isn't left without stories if it has room for 15 lines of a continuation that the later
  pages aren't expected to hold.
- A story that's expected to lose over half its lines is held, unless it has priority 1 or was
  promised its page. One that loses a continuation keeps its earlier parts, however short.
- A story, or an end of 15 lines or more, isn't left out while open space on a page that it may run
  on would take all of it. A promised story takes such space even if it's cut. Neither gets a lead's
  headline there, and nor does a priority 1 story that only fits whole without one.
- All of a held story's lines count as trimmed.
- A writer is asked to add at most a fifth, and some lines to square off the block: one for each of
  its columns, and 3 more, or 3 for each column of its picture. Other space is left open.
- A picture is never resized. It's dropped, and the report says so, only if its story can't wait, no
  later page could hold it, or the story would otherwise be held.
- At any priority, a story runs without its picture sooner than be held, if open space on a page
  where it may start takes all its text.
- A story can wait unless it was promised its page, or its section's later pages have less space
  than its text and picture, with a tenth and 3 lines more. A page could hold a picture if the story
  could lead that page with it.

**What a revision keeps**
- Ads are matched by name, stories by slug and pages by number. Freed space is open.
- An ad keeps its rectangle if its size is unchanged, and that place clears the flag and meets its
  promises, even if the ad under it goes. Where such ads would now be rivals or pass a limit, those
  promised that page come first, then the edition's order. No kept ad moves.
- A story keeps its blocks and headline depths if its picture's size is unchanged and it may still
  start there, below the flag. It loses any continuation that may no longer be where it is, and
  those after. A picture that was dropped stays dropped, and may be taken out of the edition.
  Putting it back after that, or resizing it, is a change of size.
- Its new length is poured through its blocks in order, and the writer is told the difference,
  however large a trim. A continuation left with under 15 written lines is freed.
- If a story has shrunk, and its writer would add more than the limit above, its last block is
  shortened from the foot to the least depth that holds its text and picture. As in any block, no
  leg is under 3 lines.

**What a revision places around that**
- Whatever is new, not kept or still left out, including ends of 15 lines or more, takes open space
  by the rules above, ads first. A story may be cut or continued there, even at priority 1, and gets
  no lead's headline. A kept story isn't cut to share its page with a new one that's promised it.
- An ad that finds none ousts stories, sparing promised and priority 1 ones if it can, and then the
  more important. The front comes after all that.
- A promised or priority 1 story with no kept block, that would be held or lose over half, ousts the
  stories that give way to it above. It does so on one page, least important first, and no more than
  it needs to run whole there, or as nearly whole as it can.
- A promised or priority 1 story that's placed anew, and whose picture is dropped anyway, gets the
  room that it would if sent with none. If several lose theirs, it's as if they'd all had none.
- An ousted story is placed again like a new one. One that only loses a continuation keeps its
  earlier parts.
- What was left out before, and is unchanged, ousts nothing unless rule 7 or 10 requires it. Nor is
  it offered a page again that's just as it was. A change to any of its fields counts, except
  taking out a dropped picture.

**Closed pages**
- A closed page's open space is offered to nothing, and nothing on it is ousted or shortened. A
  writer is told the difference, however large.
- Its "Continued on" and "from page" stay too. So a story that ends there isn't continued, and one
  that's there isn't ousted from an earlier page, or from the page that it jumps to. Nor is it cut
  there to let in a late ad or story, even on the front, unless the run would otherwise be refused.
- If such a block on another page can't be kept, because of a deeper flag or a new picture, the
  story gets another in that page's open space, ahead of any new ad.
- A story that starts on a closed page can't gain, lose or resize a picture, but one that was
  dropped there may change or go.
- If a closed page can't stay as it is, or rule 7, 9 or 10 would be broken, the exit code is 1. The
  message names the lowest closed page that's in the way. No ad is left out to avoid that.
- So rules 7, 9 and 10 don't pass over closed pages. To get such a revision made, the desk drops the
  promise, lowers the priority, lengthens the story or reopens the page.
- But nothing is refused if the revision without `--closed` leaves those pages as they are. That
  one is used then.
- If `--closed` is given more than once, all its pages are closed.
- Closing isn't saved. But what was left out for it counts as left out before, so by rule 11 it
  doesn't come in just because a later run leaves the page open.

**A revision's report**
- Its last table, CHANGES, is left out if it's empty. It lists each ad, then each story, whose
  rectangles differ from the kept plan's, with its pages before and now, or `-`. They come in the
  edition's order, then those that have left it, in their old order. A story's rectangles are its
  blocks.
- The pages to make up again are exactly tonight's pages that are new, or whose flag, ads, blocks,
  pictures, "Continued on" or "from page" differ. A headline's depth is part of its block. The words
  of a flag or a headline, and what a writer is told, don't count.

**Files**
- Every run saves its plan beside the dummies. If they can't all be saved, the old plan stays. If
  only the report is lost, the plan has been replaced already.
- The folder that `--keep` names may be the output folder. If it has no readable plan, the exit code
  is 2. For a damaged plan, or a grid with other columns or lines, it's 1. The message says which,
  and nothing is saved. A plan that was edited by hand counts as damaged.
- The dummies go in ./dummies unless `--out` names a folder. A run replaces the files of the same
  names, and removes the page files that it made for a longer edition.
- Each file is saved whole, but a run that fails or is killed may leave pages of two editions.
- The overview is drawn at a quarter of the pages' scale.
