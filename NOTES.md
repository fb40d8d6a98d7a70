# Notes

## Open questions about the spec
None.

## Rules that must always hold
1. Any four holes that meet my limits, and don't mix periods, are a candidate just once, whichever
   corner found them. Every candidate meets those limits exactly: a wall or a corner right on a limit
   is in, and one past it by any amount is out.
2. Holes that I assigned to different periods never support the same building.
3. A candidate counts every hole along its walls that suits its period, once, and nothing else. So a
   lost corner is never a post.
4. No candidate ranks below one with fewer posts.
5. Shifting the site's origin changes no ranking, and moves each lost corner by exactly that shift.
6. I'm never told that two buildings could have stood together if they overlap, need the same hole
   or belong to different periods. That goes for two in one phase as it does for a pair.
7. Naming a column gives the same report and plan as heading it "period" would, and writing
   "undated" gives the same as leaving the cell blank.
8. Ditto marks never cost me a hole silently, wherever they stand and whatever is beside them.
9. A lost corner is never reported where a hole that suits the building stands within my limit.
10. `--lost-corners` only adds candidates. Every four-hole one keeps its posts, its period and its
    order among the others.
11. `--phases` puts every listed building in exactly one phase, and changes nothing else in the
    report or the plan.
12. `--plan` never replaces a file unless it's empty or a drawing, which is one that begins `<svg`.
13. Every corner's id can be read in full on the plan.

## Other rules
### The survey
- Ids and periods are compared without the spaces and invisible characters around them, and otherwise
  as they're spelled. Column names may also have invisible characters inside, and be in any case.
- An empty row is skipped, and so is one that has nothing but "undated" for its period.
- A survey is refused if two columns have one name, or a row has more or fewer cells than the header.
- Lines are numbered by their line feeds. A row with a lone carriage return in a quoted cell gets the
  warning about ditto marks too, as in "line 6".
- Two holes may have the same center, as when a post was replaced. A replaced corner post makes
  another candidate, so a hut with two holes at each corner is 16, unless `--distinct` is given. Such
  a second hole is also a post of its walls, so it can be the one that a wall to a lost corner needs.

### The search and the report
- A wall's posts lie between its corners. A hole that's in line with it but past its end isn't one.
  A post that's near two walls closes a gap in both.
- Walls are listed counterclockwise from a lost corner, or else from the corner whose id sorts first.
  Ids are compared as text, there and in the ranking, and the order of the rows never breaks a tie.
- A hole is near a lost corner by the straight distance between them, whether or not it's along a
  wall. A lost corner may lie further out than the 1,000 km that a hole may.
- The four-hole candidates that one with a lost corner has to beat may have its three corners in any
  order, be of any period, and be listed or not.
- A building's length and width are means of its opposite walls as printed, with any half centimeter
  dropped.
- An undated building may be in a phase that's named for a period. It's still reported as undated.

### The plan
- `--plan` looks at its file before it reads the survey, and again just before it saves. A mistake in
  the survey is reported first. If the file is the report's and also has something other than a
  drawing in it, the exit code is 2 and not 3.
- The plan repeats the report's first line, and marks the lost corners of listed candidates only.
- A caption or an entry in the key takes as many lines as it needs to stay in its column, and what's
  below moves down. A character is allowed 7 units, or 14 if it's a wide one, as in Chinese. A word
  that's longer than a line is split.
- A close-up's northern corners are labeled above, and its southern ones below. If even "lost" won't
  fit, as at the end of a very narrow building, a letter stands for it too. Ids under a caption start
  below the longest caption in their row.
