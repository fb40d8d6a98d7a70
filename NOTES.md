# Notes

## Open questions about the spec
None.

## Rules that must always hold
1. Every candidate meets my limits exactly: a wall or a corner right on a limit is in, and one
   past it by any amount is out.
2. Any four holes that meet my limits are a candidate, and just once, whichever corner found them.
3. Holes that I assigned to different periods never support the same building, whichever column I
   named.
4. A candidate counts every hole along its walls that suits its period, once, and no other hole.
5. No candidate ranks below one with fewer posts.
6. Shifting the site's origin changes no ranking, and moves each lost corner by exactly that shift.
7. I'm never told that two buildings could have stood together if they overlap, need the same hole
   or belong to different periods. That goes for two in one phase as it does for a pair.
8. Naming a column gives the same report and plan as heading it "period" would, and writing
   "undated" gives the same as leaving the cell blank.
9. Ditto marks never cost me a hole silently, wherever they stand and whatever is beside them.
10. A lost corner is never counted as a post, and is never reported where a hole that suits the
    building stands within my limit.
11. `--lost-corners` only adds candidates. Every four-hole one keeps its posts, its period and its
    order among the others.
12. With `--phases`, every listed building is in exactly one phase.
13. `--phases` only adds its section. The rest of the report, and the plan, are the same with it as
    without it.
14. `--plan` never replaces a file that has anything but a drawing in it.
15. Every corner's id can be read in full on the plan.

## Other rules
- Crookedness is two limits: how far a corner may be out of square, and how far a post may stand from
  its wall's line. The first is in centimeters per meter, since an angle in degrees can't be tested
  exactly in whole numbers.
- Undated corners take the commonest period along their walls, or on a tie the one whose name sorts
  first, and have that one reading. So one stray hole can date a building, and `--max-gap` judges
  only that reading.
- All candidates are ranked and counted. `--top` chooses how many are printed, and pairs are listed
  only among those.
- Among candidates with as many posts, four real corners rank before three, and then the lower
  printed skew. That's its worst corner's, rounded up. Then the corners' ids decide, in their printed
  order and compared as text, and never the order of the rows.
- A wall's posts lie between its corners. A hole that's in line with it but past its end isn't one.
- Walls are listed counterclockwise from a lost corner, or else from the corner whose id sorts first.
  A post that's near two walls is named under the first, but closes a gap in both.
- A hole is near a lost corner by the straight distance between them, whether or not it's along a
  wall. An undated hole there rules out any candidate, and any hole rules out an undated candidate.
- A candidate with a lost corner has to have more posts than each four-hole one that has its three
  corners, in whatever order, of whatever period, and whether or not that one is listed.
- Printed lengths are rounded. A building's length and width are means of its opposite walls as
  printed, with any half centimeter dropped.
- Floors that only touch don't overlap. Two rooms that share a wall compete for its holes.
- Buildings of different periods didn't stand together. An undated one may have stood with either,
  so the list is about pairs, and two companions of one building may still conflict with each other.
- A building that suits several phases is only in the first. So an undated one may be in a phase
  that's named for a period, though nothing dates it, and it's still reported as undated.
- Ids and periods are compared as they're spelled, apart from spaces and invisible characters around
  them. "Roman" and "roman" are two periods. Column names may have spaces around them and invisible
  characters anywhere, and be in any case.
- An empty row is skipped, and so is one that has nothing but "undated" for its period.
- `--period-column period` asks for that column, so a survey without it is refused.
- A column with a blank heading can't be named, and brings no warning about ignored columns.
- A cell may be refused as ditto marks without a comma at either end, as README.md says. So a real
  note in the last column is refused if it begins with a blank line and its last line has enough
  commas for a row.
- Lines are numbered by their line feeds. A row with a lone carriage return in a quoted cell gets the
  warning about ditto marks too, as in "line 6".
- A survey is refused if two columns have one name, or a row has more or fewer cells than the header.
- Two holes may have the same center, as when a post was replaced. A replaced corner post makes
  another candidate, so a hut with two holes at each corner is 16, unless `--distinct` is given. Such
  a second hole is also a post of its walls, so it can be the one that a wall to a lost corner needs.
- The origin may be anywhere, but a hole that's over 1,000 km east, west, north or south of the
  survey's first is refused. That keeps the arithmetic exact. A lost corner may lie further out.
- `--plan` looks at its file before the search, and again just before it saves. If that file is the
  report's and also has something other than a drawing in it, the exit code is 2 and not 3.
- A symbolic link to the file that standard output or standard error goes to is treated like
  `/dev/stdout`. Those are only added to, so `>>` works whatever the file has in it, even a survey.
- The plan's colors repeat after eight periods.
- The plan repeats the report's first line, and marks the lost corners of listed candidates only.
- On the plan, a caption or an entry in the key takes as many lines as it needs to stay in its column,
  and what's below moves down. A character is allowed 7 units, or 14 if it's a wide one, as in
  Chinese. A word that's longer than a line is split.
- A close-up's northern corners are labeled above, and its southern ones below. If even "lost" won't
  fit, as at the end of a very narrow building, a letter stands for it too. Ids under a caption start
  below the longest caption in their row.
- The time and memory that README.md gives are acceptable.
- Finding no candidate isn't an error.
