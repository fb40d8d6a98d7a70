# Notes

## Open questions about the spec
- **What is crookedness?** It's taken as two limits: how far a corner may be out of square, and how
  far a post may stand from its wall's line. The first is in centimeters per meter, since an angle
  in degrees can't be tested exactly in whole numbers.
- **What if undated corners have posts of several periods between them?** A candidate is listed
  once, so it takes the period that gives it the most posts, and on a tie the one whose name sorts
  first. Its other readings aren't listed.
- **Should every candidate be printed?** A few hundred holes give thousands of candidates and
  millions of pairs. All are ranked and counted, and the user chooses how many are printed.

## Rules that must always hold
1. Every candidate meets my limits exactly: a wall or a corner right on a limit is in, and one
   past it by any amount is out.
2. Any four holes that meet my limits are a candidate, and just once, whichever corner found them.
3. Holes that I assigned to different periods never support the same building.
4. A candidate counts every hole along its walls that suits its period, once, and no other hole.
5. No candidate ranks below one with fewer posts.
6. Shifting the site's origin changes no ranking.
7. I'm never told that two buildings could have stood together if they overlap, need the same hole
   or belong to different periods.
