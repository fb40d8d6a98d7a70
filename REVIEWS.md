# Reviews

## 2027-01-08, of 51fe704 (after `--phases`)
One bug was found, in reading the survey. None was found in the search, the pairs or the phases.

**What was tried,** all on the built program:
- 4,000 generated sites against a separate brute-force version, with every option of the search and
  the list, exact grids, ties, walls of up to 225 km and origins near the largest numbers. Every
  report matched, and every plan was well-formed XML. The plans were read as text, and not viewed.
- Odd numbers, ids, periods, headings, line endings and options, and surveys cut short or doubled.
- `--plan` aimed at the survey by links, pipes and redirects, at a folder, and a full disk for the
  report.
- Sites of up to 30,000 holes, and lists of up to 3,940. The slowest was 8,100 undated holes in a
  150 m square, at 58 seconds, where README.md says half a minute.

### Bug: ditto marks with a word beside them lose holes silently
    id,x,y,period,fill
    1,0,0,Roman,brown silt
    2,400,0,Roman," with charcoal
    3,400,300,Roman,silt
    4,0,300,Roman,sandy "

- **Right answer:** exit 1 with a word about ditto marks, or else the one Roman building among 4
  holes that it gives without the marks. Rule 9 in NOTES.md is "Ditto marks never cost me a hole
  silently". This is outside the two patterns that README.md says are refused, but inside that rule.
- **What it did:** printed `0 candidates among 2 holes, 0 listed` and exited with 0, with nothing on
  standard error.
- It does the same if the last cell is `packing to 6"`, or a lone mark after a space, or if the marks
  are `"?` and `?"` in the period column.
- Every row between the marks goes. Give the sample a fill column, with those two cells on lines 20
  and 120. Then `--distinct --max-gap 250` searches 130 of its 230 holes, and lists one building of
  the five.

### For the owner to decide
Each of these was seen, and follows README.md or NOTES.md, or isn't ruled out by them.
1. **Should a ditto mark that's typed in a spreadsheet be a period?** It's saved as `""""`, and is
   read as a period named `"`. So are `”`, `〃` and `''`. A hut with one Roman corner and three such
   marks gives 0 candidates. Marks under a Roman row and under a Saxon one make one building, in
   `Phase 1 (")`. There's no warning. Every other word is a period, but rules 3 and 9 suggest that
   this one should be refused.
2. **Should `--plan` spare a survey that the program can't read?** `a.csv --plan b.csv` replaces
   b.csv and exits with 0 if that's a survey with semicolons, in UTF-16, with CR line endings, with a
   title above its header, or with a repeated heading or one like `depth"`. README.md says just "It
   won't replace a survey".
3. **Should periods under a blank heading bring the warning?** With the header `id,x,y,`, two Roman
   and two Saxon corners make an undated building, without a word.
4. **Should periods that differ only in case bring one?** One "roman" corner among three "Roman" ones
   gives 0 candidates. So does a zero-width space inside the word.
5. **Does a building have to suit a whole phase, or just its leader?** This is the open question in
   NOTES.md. An undated hut, a Roman one and a Saxon one, far apart, give two phases, where the
   ticket's words give one. The program's choice is the one that keeps rule 7.
6. **Should an undated building be marked in a dated phase?** In that same case the line is
   `Phase 1 (Roman): #1, #2`, though nothing makes #1 Roman and not Saxon.
7. **Is a replaced corner post enough evidence for a lost corner?** Three corners, two of which have
   a second hole on the same spot, give 4 candidates and a place to dig, with no post between them.
8. **Should it refuse to put the plan and the report in one file?** `--plan out > out` leaves only
   the plan, and exits with 0.

## 2027-01-08, of e33c6a0 (a second look at the same code)
Two more bugs were found, one in reading the survey and one in the plan. The search was read, but
not compared with a brute-force version again.

**What was tried,** all on the built program:
- Plans viewed as pictures, through librsvg in DejaVu Sans: the sample, lost corners, long ids and
  periods, a wide site, and holes on one spot. Ids and periods with control characters and markup.
- 15,000 surveys with up to five lone ditto marks below the header, among quoted cells and blank
  lines. All were refused. 15,000 more, many with a mark as a heading, found the first bug.
- Closed standard streams, a plan that's cut short by a size limit, six runs saving one plan at
  once, and the program piped into itself. Each failed with a message, or left a whole file.
- Close-set posts, in halls, ramparts, rows and a palisade of 3,500. The worst was a hall of 360
  posts 10 cm apart, at 11 seconds, and 1.4 GB with `--lost-corners`. 100,000 scattered holes took
  65 seconds.

### Bug: a lone ditto mark in the header loses holes silently
    id,x,y,period,fill,"
    1,0,0,Roman,silt,sand
    2,400,0,Roman,silt,"
    3,400,300,Roman,silt,
    4,0,300,Roman,clay,

- **Right answer:** exit 1 with a word about ditto marks, or else the one Roman building among 4
  holes. That's rule 9 in NOTES.md. README.md's refusal only covers cells below the header, but it
  also says that marks lose no hole "if each is alone in its cell", and these are.
- **What it did:** printed `0 candidates among 2 holes, 0 listed` and exited with 0, with nothing on
  standard error. Every row down to the second mark goes.
- It's narrow, since a heading has to be a mark. Unlike the last review's bug, it needs no word
  beside either one.

### Bug: close-ups cut off and overprint long ids
    id,x,y
    TR4-PH10231,0,0
    TR4-PH10232,1500,0
    TR4-PH10233,1500,600
    TR4-PH10234,0,600
    TR4-PH10235,3000,2000
    TR4-PH10236,3220,2000
    TR4-PH10237,3220,2220
    TR4-PH10238,3000,2220

- **Right answer:** with `--plan`, each corner's id can be read in full. Nothing limits an id's
  length, and those labels are what ties a close-up to the report.
- **What it did:** the second close-up covers most of the last digit of both eastern corners of the
  first, so both read `TR4-PH1023`, which could be another hole. In the second, the two northern ids
  are printed over each other, and so are the two southern ones. The report is right.
- Put `WHF27-TR4-PH` before each of the sample's ids, and use `--distinct --max-gap 250`. Then corner
  262 of #1 reads `WHF27-TR4-PH`, with no number, and the label of 227 runs off the page.
- Without `TR4-`, the ids above can just be read. The exact length depends on the viewer's font.

### More for the owner to decide
Each of these was seen, and follows README.md or NOTES.md, or isn't ruled out by them.

9. **Should an empty "period" column bring the warning?** With the header `id,x,y,period,phase` and
   every period under "phase", two Roman and two Saxon corners make an undated building, without a
   word.
10. **Should the bend of a fence be a building with a lost corner?** Two rows of stakes 20 cm apart,
    4 m and 3 m long, meet in an L. They give 136 candidates. The best has 36 posts and a place to
    dig in empty ground, since the stakes beside a corner count for the walls that aren't there.
    This is question 7 without any replaced post.
11. **Should a fence of another period be able to hide a building?** A hall has undated corners and
    eight Saxon posts, one every 2 m. With seven Roman holes along one wall, `--max-gap 250` lists
    it as Saxon. With nine it lists nothing, since only the Roman reading is judged.
12. **Should two spellings that look the same be two periods?** "La Tène" with è as one character
    and as two, at two corners of a hut, gives 0 candidates. This is question 4 with nothing to see.
13. **Should the site plan show both holes on one spot?** The later id hides the other. A Roman hut
    with Saxon holes on two corners is drawn with two Saxon corners, as if it broke rule 3.
14. **Are eight colors enough?** With periods from "Phase 1" to "Phase 12", 1 and 6 get the same
    color, as do 7 and 10, 8 and 11, and 9 and 12. Nothing else tells their holes apart.
15. **Are 7 units enough for a capital?** In DejaVu Sans, `ROMANO-BRITISH, 2ND-3RD CENTURY` runs
    into the next entry of the key, and into the first digit of the next caption's length.
16. **Should the site plan fit the listed buildings, and not every hole?** Among strays over 300 m,
    the sample's outlines are hidden under their holes and labels. On a national grid, one hole
    entered as `0,0` leaves a dot and one visible label. The close-ups are still right.
17. **Should `--plan` spare a survey that's saved during the search?** One that was copied to the
    plan's name a second after the start was overwritten.
