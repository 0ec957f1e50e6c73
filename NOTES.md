# Notes

## Open questions about the spec
- **May an ad run where it wasn't promised?** Assumed not. If a promise can't be kept, the ad is
  reported as unplaced, and the desk decides.
- **Do facing pages count as one for rivals?** Assumed not. Rivals may face each other.
- **What are a held story's trimmed lines?** All of them, so that its lines still add up.
- **How large can a page be?** The spec gives no limits. A grid has at most 100 columns, and any
  other measure is at most 1,000,000, so that areas can't overflow. Lists have no limit.

## Rules that must always hold
1. Every ad appears once, at its booked size, or is reported as unplaced.
2. Declared rivals never share a page.
3. An ad that runs is where it was promised.
4. A story's placed and trimmed lines add up exactly to its length, and a writer who trims or adds
   as told fills the space exactly.
5. A continuation always points forward, to the page where the story really goes on.
6. Nothing overlaps or runs off the page, and all the space that's left is marked as open.
