#!/usr/bin/env python3
# Checks the rules on large editions. It runs in an empty folder.
import itertools

from measuring import check, make_edition

placed, jumps, _ = check("sunday", make_edition(6, 140, page_count=128, ad_count=380, story_count=400))
assert placed > 380 // 2 and jumps > 0

# Most of these ads are rivals, so two pages can only take a few.
placed, _, _ = check("largest-grid", make_edition(100, 10**6, page_count=2, ad_count=8, story_count=200))
assert placed >= 2

# Ads have every kind of promise, on pages with flags and limits. Some pictures are too wide.
sections = make_edition(6, 140, page_count=24, ad_count=90, story_count=60)
sections["pages"] = [{"section": name, "flag": flag, "ad_limit": limit}
                     for name in ("News", "Arts", "Sport") for flag, limit in [(9, 40), (0, 70)] * 4]
for promise, choices, step in [("section", ["Arts", "Sport"], 4), ("side", ["left", "right"], 7),
                               ("edge", ["outside", "inside"], 3)]:
    for ad, choice in zip(sections["ads"][1::step], itertools.cycle(choices)):
        ad[promise] = choice
for story in sections["stories"][::9]:
    story["picture"]["columns"] = 7
placed, jumps, _ = check("sections", sections)
assert placed > 90 // 2 and jumps > 0
