# Buildings Among the Postholes

An excavation often uncovers hundreds of postholes, left by buildings of different ages. This
command searches them for rectangular buildings at any angle. It ranks the candidates by the posts
along their walls, draws them, and says which could have stood together.

## Searching a site
Build the program, and run it on the made-up sample site, from the top of this project:

    stet build -o tmp/postholes
    tmp/postholes examples/farmstead.csv --distinct --max-gap 250 --top 2 --plan tmp/plan.svg

It draws a plan in tmp/plan.svg, which a browser can show, and prints this report:

    3,940 candidates among 230 holes, 2 listed

    #1  31 posts, 13.74 m by 5.62 m, Saxon (12 dated posts), skew 0.7 cm/m
        193 to 262 (1373 cm): 194, 195, 197, 199, 202, 244, 247, 251, 252, 255, 261
        262 to 298 (566 cm): 260, 258, 299
        298 to 227 (1376 cm): 294, 292, 291, 290, 288, 235, 234, 233, 231, 230
        227 to 193 (559 cm): 228, 229, 191

    #6  24 posts, 10.48 m by 6.21 m, Roman (13 dated posts), skew 0.4 cm/m
        164 to 215 (620 cm): 165, 167, 213
        215 to 295 (1049 cm): 214, 212, 211, 263, 261, 257, 254
        295 to 238 (623 cm): 250, 246, 242
        238 to 164 (1048 cm): 240, 204, 205, 206, 209, 160, 163

    Pairs that overlap or compete for a hole
        #1 and #6 overlap and compete for 261

    Pairs that could have stood together
        #1 with none
        #6 with none

Without `--top 2`, it lists all five of the buildings that were planted in the sample.

The first line counts every candidate that was found, and each listed one keeps its rank among them
all. Under a candidate is a row for each wall, with the ids of its two corners and of the posts
between them. Its skew is how far its worst corner is out of square.

Two candidates could have stood together if they don't overlap, need the same hole or belong to
different periods. Floors that only touch don't overlap. An undated building may have stood with one
of any period, so two of its companions may still conflict with each other.

### Your own survey
Give the program a CSV file, or `-` for standard input. Each hole has its own id, and a center in
whole centimeters, with x to the east and y to the north.

    id,x,y,period
    101,10352,20486,Roman
    102,10407,20419,

Write out each period, and don't use ditto marks. Leave it blank for an undated hole. If no hole is
dated, that column may be left out. Other columns are ignored, so if the periods are under another
heading, name it, as in `--period-column phase`.

### What counts as a building
Any four holes are a candidate if they meet the limits on walls and corners, and no two of them are
of different periods. Its posts are those four, and the holes along its walls that suit its period.

| Limit | Default | Meaning |
|-|-|-|
| `--min-wall CM` | 200 | No wall may be shorter than this, from corner to corner. |
| `--max-wall CM` | 1500 | No wall may be longer than this. |
| `--max-skew CM` | 8 | A corner may be out of square by this many cm per meter, and 8 is about 4.6°. |
| `--max-offset CM` | 20 | A post may stand this far from its wall's line. |

### Choosing what's shown
These options change no rank. The best few candidates are often all parts of one house, so try
`--distinct`. Large rectangles pick up stray holes by chance, and `--max-gap` weeds those out.

| Option | Meaning |
|-|-|
| `--top N` | List this many candidates, and the pairs among them. The default is 8. |
| `--distinct` | Skip a candidate if over half of its posts belong to those listed above it. |
| `--max-gap CM` | Skip a candidate if a wall has a longer stretch with no post. |
| `--phases` | End the report by sorting the listed candidates into phases, as below. |
| `--plan FILE` | Draw the site, and a close-up of each listed candidate, as SVG. |

## Buildings that have lost a corner
A later pit or the plow often takes a corner hole. With `--lost-corners`, three holes can be a
candidate too: a middle corner and its two neighbors. The lost corner lies at the neighbors'
coordinates added together, less the middle one's. They're a candidate just if all this is so:

1. The outline meets the limits on walls and corners, and the three holes don't mix periods. Its
   period and posts are found as for any candidate, along all four walls.
2. Each of the two walls that meet at the lost corner has a post besides the three corners. A post
   near both counts for both.
3. No hole is within `--max-offset` of the lost corner, the limit included, unless that hole and the
   candidate are of two different periods.
4. It has more posts than every four-hole candidate that has those three among its corners.

The same three holes with another in the middle are another candidate. Here the sample's first
building is found without its corner hole 193, which was at (10580, 21271):

    grep -v '^193,' examples/farmstead.csv |
      tmp/postholes - --lost-corners --distinct --max-gap 250 --top 1

It prints this report:

    15,029 candidates (11,181 with a lost corner) among 229 holes, 1 listed

    #1  30 posts, 13.76 m by 5.66 m, Saxon (12 dated posts), skew 0.7 cm/m, lost corner at (10579, 21264)
        lost corner to 262 (1376 cm): 194, 195, 197, 199, 202, 244, 247, 251, 252, 255, 261
        262 to 298 (566 cm): 260, 258, 299
        298 to 227 (1376 cm): 294, 292, 291, 290, 288, 235, 234, 233, 231, 230
        227 to lost corner (566 cm): 228, 229, 191

Both kinds share one ranking: more posts first, then four real corners before three, then the lower
skew, and then the corners' ids in their printed order. `--top` and `--distinct` treat them alike.
`--max-gap` and overlap are judged out to the lost corner, but it's no hole, so it isn't a post and
nothing competes for it. The plan marks it with a cross.

**A lost corner is a guess.** It's where the corner would be if opposite walls were parallel, and
nothing shows that a post ever stood there. Stray holes make many such candidates by chance. And a
four-post building that has lost one still can't be found, since no post leads to that corner.

## Phases
`--phases` sorts the listed candidates into sets that could have stood at one time. It adds a
section to the end of the report, unless none is listed, and changes nothing else.

    tmp/postholes examples/farmstead.csv --distinct --max-gap 250 --phases

That report ends with these lines:

    Phases of buildings that could have stood at one time
        Phase 1 (Saxon): #1, #17
        Phase 2 (Roman): #6, #26, #73

The program takes the list in rank order, once `--top`, `--distinct` and `--max-gap` have chosen it.
Each candidate joins the first phase where it could have stood with the leader and with every other
building that's there so far, or else it leads a new one. One with a lost corner is treated like any
other. The name in brackets is the period of the phase's best-ranked dated building, or "undated" if
it has none. Two phases may have the same period.

**This is one possible grouping.** A building that suits several phases is only put in the first.
**The numbers don't tell which phase came first.** They follow the ranks of the leaders.

## Known limits
- Periods under a blank heading, or in a column beside an empty "period" column, are ignored with no
  warning, and every hole is then undated.
- Two spellings are two periods, even "Roman" and "roman", or two ways of encoding an accent.
- With `--lost-corners`, the bend of a close-set fence can pass for a building, since the stakes
  beside each end count as posts of the walls that aren't there.
- A hall with undated corners takes the commonest period along its walls, so a fence of another
  period can date it. The hall's own dated posts then don't count, and `--max-gap` may hide it.
- On the plan, one of two holes on the same spot hides the other.
- The plan's colors repeat after eight periods.
- A long period in capitals can run into its neighbor, in the plan's key or in a caption.
- The plan fits in every hole, so one that's far away shrinks the site. The close-ups keep their
  size.
- `--plan /dev/stderr > out 2> out` spoils the plan, since the report overwrites its start.

## What's proved
These hold for any survey and limits, whenever the program finishes. They're about the holes and
options as they were read, and the answers before they're printed or drawn. Reading, printing and
drawing are only tested, so check that the report's first line counts all of your holes.
`stet prove --list-claims` prints the exact claims.

**The survey**
- One that's accepted has no two holes with the same id, and no period that's empty, is "undated" in
  any mix of cases, or is nothing but the seven ditto marks above.
- The search uses the limits that were asked for. It's given each hole that was read, once, with its
  id, its period and its position relative to the others.
- A survey is refused as too wide exactly when a hole is over 1,000 km east, west, north or south of
  its first.
- After any shift of the origin, the search is given the very same holes, so no ranking changes.

**The candidates, with or without a lost corner**
- Every candidate meets the limits on walls and corners exactly, with no rounding.
- Any four holes that meet them, and don't mix periods, are ranked just once.
- No candidate has posts of two periods. Its posts are just the holes along its walls that are
  undated or of its period, each counted once.
- A candidate has the period of its dated corners. If it has none, it takes the period with the most
  holes along its walls, or on a tie the first by name. It's undated only if all those holes are.
- Its skew is its worst corner's, rounded up.
- More posts rank first, then four corners before three, then the lower skew, and then the corners'
  ids.

**Lost corners**
- With `--lost-corners`, a middle corner and two neighbors are ranked once if they meet the four
  numbered rules above, and otherwise never. Without it, none are.
- The option only adds candidates. The four-hole ones are the same, with the same posts, periods and
  skews, and in the same order.
- Every post is a hole of the survey, so a lost corner is never counted as one.
- A lost corner lies at its neighbors' surveyed coordinates added together, less the middle one's. A
  shift of the origin moves it by exactly that shift.
- No hole is within `--max-offset` of that spot, unless it and the building are of two different
  periods.

**The list**
- Listed candidates keep their ranks and their order. One is left out exactly when `--top`,
  `--distinct` or `--max-gap` says so. Those three rules are proved, but handing your values to them
  is only tested.
- `--max-gap` measures up to a lost corner as it does to a real one.
- The four rows under a candidate hold each of its posts and no other hole. A corner ends one row
  and starts the next. Any other post is there once, in order along the first wall that it's near.
- A wall's length is rounded to the nearest centimeter.

**The pairs**
- Two candidates overlap exactly when some ground is inside both, however thin a sliver. They
  compete for the posts that both have, and no others.
- They could have stood together exactly when they don't overlap, share no post, and have no posts
  of different periods.

**The phases**
- Every listed building is in exactly one phase. No phase is empty, or has one that isn't listed.
- No two buildings in a phase overlap, share a post or have posts of different periods.
- Each is in the first phase that it could join: every phase before its own has a better-ranked
  building that it couldn't have stood with.
- A phase's buildings are in rank order, and the phases are in the order of their best-ranked ones.
- A phase's period is that of its best-ranked dated building. It's undated only if they all are.

## What's only tested
- Reading the survey and the options is only tested, and so is that every row and its period reach
  the search. Generated surveys are written out and read back.
- Tests check that the ranking, `--top`, `--distinct` and `--max-gap` reach the code that chooses
  the list, and that this list reaches the report.
- The report's words are only tested. That covers printing every row and every pair as they were
  judged, the counts in the first line, and a heading's length, width, number of dated posts and
  place of a lost corner.
- Tests check that `--phases` prints each phase as it was sorted, and leaves the rest of the report
  and the plan as they were. They also check that asking only each leader gives the same phases, on
  any list where that wouldn't put together two that couldn't have stood together.
- Tests check that `--period-column` gives the same report and plan as the heading "period", which
  surveys get the warning, and that "undated" is read just as a blank cell is.
- That ditto marks lose no hole silently is only tested. Lone marks are tried in every choice of
  cells in two rows of eight columns. Generated surveys have them anywhere, with words beside them,
  and each is refused or has all of its holes either counted or named in the warning. Tests also
  check that a ditto mark in a period is refused at the right line, and that no other period is.
- The drawing, the exit codes and which files `--plan` spares are only tested. Generated plans are
  read back, to see that captions and the key keep their whole names, stay in their columns and run
  into nothing. Others have buildings of any shape and ids of any length, and are read back for each
  corner's whole id, with its label beside that corner, in its column and clear of other text. Plans
  of a hall with a lost corner are read back at five angles, for its outline, its cross and its
  label.

src/model.tests is a plain version of the program, which tries every three or four holes and shares
none of its code. On generated sites of up to 19 holes, with and without `--lost-corners`, it's
compared with the whole ranking, with all that the command prints, and with the posts that the
close-ups fill in. Its phases are compared on those sites, and on scatters of up to seven huts.
test/run.sh tries the built program on sites of 230 and 900 holes, whole and with a corner hole
taken out. test/sharing.sh sends its plan to the report's file, by several names.

Overflow, indexes and division are checked as the program runs. A fault there would stop it, and not
give a wrong answer. Overflow is also tested with the largest numbers allowed.

## The fine print
### Periods and their column
The word "undated", in upper or lower case, is read as a blank cell. Every other word, such as
"unknown" or "?", is a period.

With `--period-column`, a column that's headed "period" is ignored like any other, unless it's the
one that's named. The name is matched whatever its case, surrounding spaces or invisible characters.
It has to be in the header, and can't be blank, id, x or y. Without that option, a survey that has
other headings but no "period" gets a line on standard error, which names them and says that every
hole is taken as undated.

### Ditto marks
A survey is refused, at the first such row's line, if a period has nothing but the ditto marks `"`
`'` `“` `”` `‘` `’` `〃` once it's trimmed. That goes for a named column too, but not for ignored
ones. Anything else is still a period, such as "ditto" or two marks with a space between.

Don't type a lone `"` for "same as above". CSV reads two of those, and all the rows between them, as
one cell. So a survey is refused if any cell below the header, even in an ignored column, runs over
several lines and begins or ends with a comma. If that's a real note, take the comma off. It's also
refused if such a cell begins with a line break, or with spaces and then a comma, and its row's
first and last lines each have enough commas to be a row.

Marks with a word beside them, or in the header, can't be told from a real note. So any other survey
with a row that runs over several lines, the header included, is searched as CSV reads it, and gets
one line on standard error that names every such row:

    postholes: ditto marks would hide holes where one row runs over several lines: lines 3 to 5

Look at those lines. If they're a real note, all is well. If they're holes, only one of them at most
was searched. This is separate from the warning about ignored columns, and a run may have both.

### The plan
`--plan` replaces a file only if it's empty or begins with `<svg`. Any other is left untouched, with
exit 2 and no report, and so is one that can't be read. Only those four characters are looked at. So
any drawing that begins with them is replaced, whoever made it and whatever follows, and one that an
editor has saved with `<?xml` in front is kept. New files, pipes, terminals and `/dev/stdout` are
just written to.

The plan and the report can't share a file, so `--plan out > out` exits with 3 and writes neither.
`--plan /dev/stdout` gives the plan and then the report, down a pipe or into a file. The standard
streams are only added to, and so is a symbolic link to the file that one of them goes to. So with
those, `>>` works whatever that file has in it, even a survey.

Each close-up names its corners. If an id won't fit at its corner, a letter stands for it there, and
the id is under the caption, as in `A: TR4-PH10231`, on as many lines as it takes. The letters start
again in each close-up, and skip any that's an id of one of its corners. With the default limits,
"lost" and ids of up to four characters stay at their corners.

The viewer chooses the font, so each character of a label is allowed as much width as the font's
size, which is room for a W, or twice that for a wide one, as in Chinese. Labels could still touch
if their characters are wider than that. A stray hole may lie under one.

### Exit codes
The program exits with 0 when it succeeds, even if it found no candidate. It exits with 1 for a
mistake in the survey, with 2 for a wrong option or a file that can't be read or mustn't be
replaced, and with 3 if output was lost.

### Time and memory
The time depends on crowding: 900 holes take a second in a 50 m square, ten in a 30 m square, and
most of a minute and 2 GB in a 20 m one. It also grows faster than the site does: 8,100 holes in a
150 m square take half a minute. Tighter limits are quicker.

With `--lost-corners`, the sample takes under a second, and larger sites four to eight times as long
as without it. 900 holes take 8 seconds in a 50 m square, a minute and 1 GB in a 30 m square, and
nearly four minutes and 5 GB in a 20 m one. 8,100 holes in a 150 m square take six minutes and
1.3 GB.

## Finding your way in the code
src/main.stet is the command, and its `run` goes through these steps in order.

1. survey.stet and ditto.stet read the survey, and site.stet measures its holes from the first.
2. ranking.stet searches. It gets the corners from outlines.stet, their posts from candidates.stet,
   and the buildings that have lost a corner from damaged.stet. shortlist.stet then chooses the
   list.
3. plan.stet draws the plan, from the parts in src/plan/, and plan_file.stet saves it.
4. report.stet words what rows.stet, pairs.stet and phases.stet work out.

A module's claims are at the top of its functions, and its tests are beside it. rules.stet says the
search's rules again of the survey itself, and src/proofs/ has the longer proofs. The tests of the
whole command are in src/main.tests and src/command/. The spec functions and src/model.tests repeat
the code on purpose, so keep them apart from it. To check a change, run `stet prove --thorough` and
then `stet test --thorough --scripts`.
