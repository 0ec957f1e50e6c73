# Reviews

## 2027-01-08, at 3532da5
Two bugs were found, both in placing a promised story. No rule that must always hold was seen to
break, and nothing panicked.

**What was tried**
- 40,000 random editions of up to 7 pages. Of those, 25,000 were revised several times, with and
  without closed pages. A separate script checked the saved plans for rules 11 to 13, the pages to
  make up again, needless ousting, and ads or stories that were left out beside room for them.
- Odd `--closed` lists, a plan that's cut short or empty, folders and plans reached through links,
  six revisions of one folder at once, and the program's own output as its input.
- Markup, emoji and right-to-left text in names, repeated fields, the smallest and largest grids, up
  to 1,000 pages, and overbooked nights. One dummy was looked at in a browser.

### Bugs
**1. In a revision, a promised story loses over half and its picture, and ousts nothing.**

    echo '{"grid": {"columns": 4, "lines": 60}, "pages": [{}],
           "stories": [{"slug": "FETE", "lines": 164, "priority": 5}]}' | tmp/main
    echo '{"grid": {"columns": 4, "lines": 60}, "pages": [{}],
           "stories": [{"slug": "FETE", "lines": 164, "priority": 5},
                       {"slug": "FIRE", "lines": 70, "priority": 1, "page": 1,
                        "picture": {"columns": 4, "lines": 50}}]}' | tmp/main --keep dummies

- Right: FETE gives way. By NOTES.md, a promised story with no kept block that would lose over half
  "ousts the stories that give way to it", to run whole "or as nearly whole as it can". Without its
  picture, all 70 lines fit, and they do run if FIRE is sent with no picture.
- Seen: FETE runs whole and doesn't move. FIRE places 32 lines, and is told "trim 38 lines, and its
  picture is dropped". With a picture of 4 x 40, FETE does give way.

**2. A promised story is held beside open space on its page, because a later page has room.**

    echo '{"grid": {"columns": 5, "lines": 90}, "pages": [{}, {}, {}],
           "ads": [{"name": "Sofa", "columns": 5, "lines": 84, "page": 2}],
           "stories": [{"slug": "SORRY", "lines": 30, "priority": 1, "page": 2}]}' | tmp/main

- Right: SORRY starts in the 5 x 6 above the ad, which holds 15 lines. By NOTES.md, a promised story
  takes open space "even if it's cut". It does run there if the blank page 3 is taken away, or if it
  has 29 lines.
- Seen: "held: no room was found", with that 5 x 6 listed as open, and page 3 blank. It's the same
  with 1 x 18 open on a grid of 6 x 140. There, a revision that only gives SORRY a headline runs all
  of it, on pages 2 and 3.

### For the owner to decide
README.md or NOTES.md allows each of these, but each could hurt. "The gazette" is
examples/gazette.json.
1. **Ordinary late changes get a whole revision refused.** These are the open questions in NOTES.md.
   On the gazette, a new 40-line Sport story of priority 1 exits 1 with `--closed 7,8`. So does
   cutting FLOOD to 220 lines with `--closed 2`. The ticket has what's left out reported, and lets a
   story on a closed page change length by any amount.
2. **What a closed page kept out stays out once it's reopened.** Close a blank page 2, and book a
   2 x 20 ad for it. The next run, with no `--closed`, still says "no room was found", and lists all
   of page 2 as open. A priority 1 story stays held in the same way. So a slip in `--closed` can't
   be undone by running again.
3. **A closed page can be redrawn at another size, or in other words, with no warning.** On the
   gazette, set `column_width` to 100 and `leading` to 12, and revise with `--closed 1,2,3`. Every
   ad's printed size changes, but the run exits 0 with "Pages to make up again: none". So does a new
   `title`, or a new `headline`, on a closed front.
4. **A full night on which every story has its page takes minutes.** Take `make_edition(6, 140, 48,
   150, 150)` from test/measuring.py, and promise story n, from 0, page n % 48 + 1. It takes 100 s,
   against 0.1 s with no promises. The same with 128 pages, 380 ads and 400 stories was stopped
   after 500 s, on a busy machine. Nothing is printed meanwhile.
5. **A short story is cut by nearly half while pages stay blank.** On three pages of 4 x 60, take
   stories of 21 lines at priority 3 and 185 at priority 1. The short one is told to trim 9, and
   pages 2 and 3 are empty.
6. **A block that wasn't shortened on a closed page stays too large once it's reopened.** A story
   fills a page of 4 x 60 with 212 lines, and is cut to 50 while that's closed. With the page open
   and the story at 51 lines, its writer is told "add 161 lines".
