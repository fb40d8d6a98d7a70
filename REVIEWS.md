# Reviews

## 2027-01-08, of 51fe704 (after `--phases`)
One bug was found, in reading the survey. None was found in the search, the pairs or the phases.

**What was tried,** all on the built program:
- 4,000 generated sites against a separate brute-force version, with every option of the search and
  the list, exact grids, ties, walls of up to 225 km and origins near the largest numbers. Every
  report matched, and every plan was well-formed XML. The plans were read as text, and not viewed.
- Odd numbers, ids, periods, headings, line endings and options, and surveys cut short or doubled.
- `--plan` aimed at the survey by links, pipes and redirects, at a folder, and a full disk for the
  report.
- Sites of up to 30,000 holes, and lists of up to 3,940. The slowest was 8,100 undated holes in a
  150 m square, at 58 seconds, where README.md says half a minute.

### Bug: ditto marks with a word beside them lose holes silently
    id,x,y,period,fill
    1,0,0,Roman,brown silt
    2,400,0,Roman," with charcoal
    3,400,300,Roman,silt
    4,0,300,Roman,sandy "

- **Right answer:** exit 1 with a word about ditto marks, or else the one Roman building among 4
  holes that it gives without the marks. Rule 9 in NOTES.md is "Ditto marks never cost me a hole
  silently". This is outside the two patterns that README.md says are refused, but inside that rule.
- **What it did:** printed `0 candidates among 2 holes, 0 listed` and exited with 0, with nothing on
  standard error.
- It does the same if the last cell is `packing to 6"`, or a lone mark after a space, or if the marks
  are `"?` and `?"` in the period column.
- Every row between the marks goes. Give the sample a fill column, with those two cells on lines 20
  and 120. Then `--distinct --max-gap 250` searches 130 of its 230 holes, and lists one building of
  the five.

### For the owner to decide
Each of these was seen, and follows README.md or NOTES.md, or isn't ruled out by them.
1. **Should a ditto mark that's typed in a spreadsheet be a period?** It's saved as `""""`, and is
   read as a period named `"`. So are `”`, `〃` and `''`. A hut with one Roman corner and three such
   marks gives 0 candidates. Marks under a Roman row and under a Saxon one make one building, in
   `Phase 1 (")`. There's no warning. Every other word is a period, but rules 3 and 9 suggest that
   this one should be refused.
2. **Should `--plan` spare a survey that the program can't read?** `a.csv --plan b.csv` replaces
   b.csv and exits with 0 if that's a survey with semicolons, in UTF-16, with CR line endings, with a
   title above its header, or with a repeated heading or one like `depth"`. README.md says just "It
   won't replace a survey".
3. **Should periods under a blank heading bring the warning?** With the header `id,x,y,`, two Roman
   and two Saxon corners make an undated building, without a word.
4. **Should periods that differ only in case bring one?** One "roman" corner among three "Roman" ones
   gives 0 candidates. So does a zero-width space inside the word.
5. **Does a building have to suit a whole phase, or just its leader?** This is the open question in
   NOTES.md. An undated hut, a Roman one and a Saxon one, far apart, give two phases, where the
   ticket's words give one. The program's choice is the one that keeps rule 7.
6. **Should an undated building be marked in a dated phase?** In that same case the line is
   `Phase 1 (Roman): #1, #2`, though nothing makes #1 Roman and not Saxon.
7. **Is a replaced corner post enough evidence for a lost corner?** Three corners, two of which have
   a second hole on the same spot, give 4 candidates and a place to dig, with no post between them.
8. **Should it refuse to put the plan and the report in one file?** `--plan out > out` leaves only
   the plan, and exits with 0.
