#!/usr/bin/env python3
# Revises a large edition, and measures its dummies before and after. It runs in an empty folder.
import random
import re

from measuring import check_saved, make_edition, measure, run


def paste_up(page):
    """Returns what's drawn on the page, apart from the lines of text."""
    ads, parts, _ = measure("night", page)
    return sorted(ads), [
        (part.slug, part.rects()[0], max(rect.line + rect.lines for rect in part.rects()),
         part.pictures, part.continued_from, part.continued_on)
        for part in parts
    ]


def paste_ups():
    return {page: paste_up(page) for page in range(1, len(edition["pages"]) + 1)}


def revise(before, *options):
    """Revises in place, and checks that just the pages whose drawings differ are listed."""
    report = run("night", edition, "--keep", "night", *options)
    check_saved("night", edition, report)
    after = paste_ups()
    changed = [page for page in after if after[page] != before.get(page)]
    assert report.endswith(f"\nPages to make up again: {', '.join(map(str, changed)) or 'none'}\n")
    return report, after, changed


def do_as_told(report):
    orders = re.findall(r"^(s\d+) .*(trim|add) ([\d,]+) line", report, re.M)
    assert orders
    stories = {story["slug"]: story for story in edition["stories"]}
    for slug, verb, count in orders:
        stories[slug]["lines"] += int(count.replace(",", "")) * (1 if verb == "add" else -1)


edition = make_edition(6, 140, page_count=128, ad_count=380, story_count=400)
do_as_told(run("night", edition))
report, pages, changed = revise(paste_ups())
assert not changed and "CHANGES" not in report and not re.search("trim \\d|add \\d", report)

# Lengths change, stories break, ads are cancelled and booked, and two pages are added.
rng = random.Random(1)
for story in edition["stories"][::20]:
    story["lines"] = rng.randint(10, 420)
edition["stories"] += [{"slug": f"s{400 + n}", "lines": 150, "priority": 1} for n in range(5)]
edition["stories"] += [{"slug": f"s{405 + n}", "lines": 30, "page": 1 + 9 * n} for n in range(5)]
cancelled = {ad["name"] for ad in edition["ads"][::40]}
edition["ads"] = [ad for ad in edition["ads"] if ad["name"] not in cancelled]
edition["ads"] += [{"name": f"a{380 + n}", "columns": 3, "lines": 40} for n in range(10)]
edition["rivals"] = [[name for name in group if name not in cancelled] for group in edition["rivals"]]
edition["pages"] += [{}, {}]

report, revised, changed = revise(pages)
assert 2 < len(changed) < len(pages) // 2
assert not re.search(r"^s40\d .*held", report, re.M)
for page, (ads, _) in pages.items():
    assert all(ad in revised[page][0] for ad in ads if ad[0] not in cancelled), page

do_as_told(report)
assert not revise(revised)[2]

# Three pages in four have gone to press, when more ads are booked and more stories come in.
closed = [page for page in revised if page % 4 != 1]
edition["ads"] += [{"name": f"a{390 + n}", "columns": 2, "lines": 30} for n in range(20)]
edition["stories"] += [{"slug": f"s{410 + n}", "lines": 40} for n in range(10)]
for story in edition["stories"][::10]:
    story["lines"] += 30

_, pressed, changed = revise(revised, "--closed", ",".join(map(str, closed)))
assert changed and all(pressed[page] == revised[page] for page in closed)
