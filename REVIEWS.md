# Reviews

## 2027-01-08, at 3532da5
Two bugs were found, both in placing a promised story. No rule that must always hold was seen to
break, and nothing panicked.

**What was tried**
- 40,000 random editions of up to 7 pages. Of those, 25,000 were revised several times, with and
  without closed pages. A separate script checked the saved plans for rules 11 to 13, the pages to
  make up again, needless ousting, and ads or stories that were left out beside room for them.
- Odd `--closed` lists, a plan that's cut short or empty, folders and plans reached through links,
  six revisions of one folder at once, and the program's own output as its input.
- Markup, emoji and right-to-left text in names, repeated fields, the smallest and largest grids, up
  to 1,000 pages, and overbooked nights. One dummy was looked at in a browser.

### Bugs
**1. In a revision, a promised story loses over half and its picture, and ousts nothing.**

    echo '{"grid": {"columns": 4, "lines": 60}, "pages": [{}],
           "stories": [{"slug": "FETE", "lines": 164, "priority": 5}]}' | tmp/main
    echo '{"grid": {"columns": 4, "lines": 60}, "pages": [{}],
           "stories": [{"slug": "FETE", "lines": 164, "priority": 5},
                       {"slug": "FIRE", "lines": 70, "priority": 1, "page": 1,
                        "picture": {"columns": 4, "lines": 50}}]}' | tmp/main --keep dummies

- Right: FETE gives way. By NOTES.md, a promised story with no kept block that would lose over half
  "ousts the stories that give way to it", to run whole "or as nearly whole as it can". Without its
  picture, all 70 lines fit, and they do run if FIRE is sent with no picture.
- Seen: FETE runs whole and doesn't move. FIRE places 32 lines, and is told "trim 38 lines, and its
  picture is dropped". With a picture of 4 x 40, FETE does give way.

**2. A promised story is held beside open space on its page, because a later page has room.**

    echo '{"grid": {"columns": 5, "lines": 90}, "pages": [{}, {}, {}],
           "ads": [{"name": "Sofa", "columns": 5, "lines": 84, "page": 2}],
           "stories": [{"slug": "SORRY", "lines": 30, "priority": 1, "page": 2}]}' | tmp/main

- Right: SORRY starts in the 5 x 6 above the ad, which holds 15 lines. By NOTES.md, a promised story
  takes open space "even if it's cut". It does run there if the blank page 3 is taken away, or if it
  has 29 lines.
- Seen: "held: no room was found", with that 5 x 6 listed as open, and page 3 blank. It's the same
  with 1 x 18 open on a grid of 6 x 140. There, a revision that only gives SORRY a headline runs all
  of it, on pages 2 and 3.

### For the owner to decide
README.md or NOTES.md allows each of these, but each could hurt. "The gazette" is
examples/gazette.json.
1. **Ordinary late changes get a whole revision refused.** These are the open questions in NOTES.md.
   On the gazette, a new 40-line Sport story of priority 1 exits 1 with `--closed 7,8`. So does
   cutting FLOOD to 220 lines with `--closed 2`. The ticket has what's left out reported, and lets a
   story on a closed page change length by any amount.
2. **What a closed page kept out stays out once it's reopened.** Close a blank page 2, and book a
   2 x 20 ad for it. The next run, with no `--closed`, still says "no room was found", and lists all
   of page 2 as open. A priority 1 story stays held in the same way. So a slip in `--closed` can't
   be undone by running again.
3. **A closed page can be redrawn at another size, or in other words, with no warning.** On the
   gazette, set `column_width` to 100 and `leading` to 12, and revise with `--closed 1,2,3`. Every
   ad's printed size changes, but the run exits 0 with "Pages to make up again: none". So does a new
   `title`, or a new `headline`, on a closed front.
4. **A full night on which every story has its page takes minutes.** Take `make_edition(6, 140, 48,
   150, 150)` from test/measuring.py, and promise story n, from 0, page n % 48 + 1. It takes 100 s,
   against 0.1 s with no promises. The same with 128 pages, 380 ads and 400 stories was stopped
   after 500 s, on a busy machine. Nothing is printed meanwhile.
5. **A short story is cut by nearly half while pages stay blank.** On three pages of 4 x 60, take
   stories of 21 lines at priority 3 and 185 at priority 1. The short one is told to trim 9, and
   pages 2 and 3 are empty.
6. **A block that wasn't shortened on a closed page stays too large once it's reopened.** A story
   fills a page of 4 x 60 with 212 lines, and is cut to 50 while that's closed. With the page open
   and the story at 51 lines, its writer is told "add 161 lines".

## 2027-01-08, a second review, at 18190e3
Three more bugs were found. The code hasn't changed, so the two above are still open. Nothing
panicked.

**What was tried**
- 32,000 random first plans of up to 8 pages, checked for stories that were cut, held or lost a
  picture beside room for them. The review above looked at what was left out altogether.
- 4,000 plans, each revised for one change at a time: a new story or ad, a cancelled ad, a length,
  picture, priority, promise or flag, or more pages. Running each of those again moved nothing.
- Taking a dropped picture out of the edition, and 17 pairs of spellings of an advertiser.
- Ads' sizes in millimeters, on three ordinary grids at four scales. All were within 0.01 mm.
- A save that fails halfway, a shorter edition beside someone else's page file, 150 ads or stories
  added in one revision, and pages of small ads. The overview was looked at in a browser.

### Bugs
**1. Between two tall ads, a promised priority 1 story loses three quarters, and a lesser one runs
whole.**

    echo '{"grid": {"columns": 6, "lines": 140}, "pages": [{}],
           "ads": [{"name": "Bank", "columns": 1, "lines": 120, "edge": "inside"},
                   {"name": "Cars", "columns": 2, "lines": 120, "edge": "outside"}],
           "stories": [{"slug": "FLOOD", "lines": 300, "priority": 1, "page": 1},
                       {"slug": "FETE", "lines": 300, "priority": 5}]}' | tmp/main

- Right: FLOOD runs whole in columns 2 to 4, which are clear for all 140 lines. By NOTES.md, other
  stories give way to a promised one that would lose over half, and "the room goes to it first".
- Seen: FLOOD gets the 6 x 20 above the ads, and "trim 222 lines". FETE gets the 3 x 120 between
  them, and "add 48 lines".
- Without FETE, FLOOD still trims 222, and the 3 x 120 is open. Alone on that page, it runs whole if
  it has priority 3 and no promise, or if a revision adds it.

**2. A story that's told "NO PICTURE" can be thrown out of the paper once its picture is removed.**

    echo '{"grid": {"columns": 4, "lines": 60}, "pages": [{}], "stories": [
           {"slug": "FLOOD", "lines": 80, "priority": 2},
           {"slug": "TRIAL", "lines": 200, "priority": 2, "picture": {"columns": 3, "lines": 40}},
           {"slug": "FETE", "lines": 30, "priority": 4, "picture": {"columns": 4, "lines": 35}}]}' \
      > night.json
    tmp/main night.json
    sed 's/, "picture": {"columns": 4, "lines": 35}//' night.json | tmp/main --keep dummies

- Right: nothing moves. The first dummy tells FETE's writer "FITS, NO PICTURE", and that's the only
  change. By rule 11, if writers have only done as told, nothing comes in or goes out. NOTES.md
  keeps a story's blocks only "if its picture's size is unchanged", but rule 11 must always hold,
  and on a closed page a dropped picture may already go.
- Seen: FETE is "held: no room was found", TRIAL comes in, and page 1 has to be made up again.
  Putting the picture back doesn't undo it.
- In 573 random plans, one such story was set to the length that it was told, and its picture
  removed. Something moved in 302. In 33 of those the story started on another page, and in 3 it
  was held.

**3. Two spellings that differ only in spacing pass as two advertisers, so rivals share a page.**

    echo '{"grid": {"columns": 4, "lines": 60}, "pages": [{}, {}], "rivals": [["B&Q", "Wickes"]],
           "ads": [{"name": "Paint", "advertiser": "B&Q", "columns": 1, "lines": 10, "page": 1},
                   {"name": "Sheds", "advertiser": "B & Q", "columns": 1, "lines": 10},
                   {"name": "Wickes", "columns": 1, "lines": 10, "page": 2}]}' | tmp/main

- Right: exit 1. NOTES.md refuses an advertiser that's spelled in two ways that differ only in
  spacing, or in the form of a quote, a dash or a letter.
- Seen: exit 0, with Sheds beside Wickes on page 2, and no warning. It's the same for "WH Smith" and
  "W H Smith", "J.D. Sports" and "J. D. Sports", a hyphen and a minus sign, ' and ´, and a Latin and
  a Cyrillic A.
- A test in src/edition.tests expects "Jos" and "Jo s" to be accepted. If that's what the owner
  wants, it's NOTES.md that promises too much.

### For the owner to decide
README.md or NOTES.md allows each of these, but each could hurt.
1. **A crowded page stops a cut story from being saved on another.** README.md says that a try is
   "taken or refused as a whole". On two pages of 4 x 60, promise page 1 an ad of 2 x 20, and page 2
   one of 4 x 50. FETE has 188 lines. Five stories are promised page 2, with 37, 105, 38, 31 and 145
   lines, at priorities 2, 2, 1, 1 and 5. FLOOD has 225 lines at priority 5, and is promised page 1.
   It places 32 there, and FETE 132. Without the fifth story, which is held anyway, FLOOD places 132.
2. **A picture is kept at the cost of most of its story, beside open space.** On one page of
   6 x 140, take ads of 3 x 58 and 3 x 70, and a priority 1 story of 121 lines with a picture of
   3 x 68. It's told to trim 100, while 3 x 70 is open, which would take all its text.
3. **A priority 1 story is held while half the page is open.** On one page of 4 x 60, take two of
   priority 1: one of 80 lines, and one of 200 with a picture of 3 x 40. The second is held with "no
   room was found", though the 4 x 33 that's open holds 116 of its lines.
4. **The only story loses over half, at priority 1, before a blank page.** On two pages of 4 x 60,
   promise page 1 an ad of 4 x 54. A story of 26 lines is told to trim 14. This is a worse case of
   the first review's fifth gap.
5. **Overbooked pages of small ads are slow.** On 16 pages of 8 x 160, with ads of 1 or 2 columns by
   4 to 20 lines, 1,200 ads take 0.04 s. 1,500 take 32 s, and 345 of them are unplaced.
