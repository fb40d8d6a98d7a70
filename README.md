# Buildings Among the Postholes

A command that searches an excavation's postholes for rectangular buildings at any angle. It ranks
them by the posts along their walls, draws them, and says which could have stood together.

    stet build -o tmp/postholes
    tmp/postholes examples/farmstead.csv --distinct --max-gap 250 --plan tmp/plan.svg

That finds the five buildings that were planted in the made-up sample site:

    3,940 candidates among 230 holes, 5 listed

    #1  31 posts, 13.74 m by 5.62 m, Saxon (12 dated posts), skew 0.7 cm/m
        193 to 262 (1373 cm): 194, 195, 197, 199, 202, 244, 247, 251, 252, 255, 261
        262 to 298 (566 cm): 260, 258, 299
    …
    Pairs that overlap or compete for a hole
        #1 and #6 overlap and compete for 261

    Pairs that could have stood together
        #1 with #17
        #6 with #26, #73
    …

## The survey
Give a CSV file, or `-` for standard input. Each hole has its own id, and a center in whole
centimeters, with x to the east and y to the north. Leave an undated hole's period blank, or leave
out that column. Other columns are ignored.

    id,x,y,period
    101,10352,20486,Roman
    102,10407,20419,

## Options
Any four holes are a candidate if they meet the limits on walls and corners, and no two of them are
of different periods. Its posts are those four and the holes along its walls.

| Limit | Default | Meaning |
|-|-|-|
| `--min-wall CM` | 200 | The shortest wall, from corner to corner |
| `--max-wall CM` | 1500 | The longest wall |
| `--max-skew CM` | 8 | How far a corner may be out of square, in cm per meter. 8 is about 4.6° |
| `--max-offset CM` | 20 | How far a post may stand from its wall's line |

The other options choose what's shown, and change no rank. The best few candidates are often all
parts of one house, so try `--distinct`. Large rectangles pick up stray holes by chance, and
`--max-gap` weeds those out.

| Option | Meaning |
|-|-|
| `--top N` | List this many candidates, and the pairs among them. The default is 8 |
| `--distinct` | Skip a candidate if over half of its posts belong to those listed above it |
| `--max-gap CM` | Skip a candidate if a wall has a longer stretch with no post |
| `--plan FILE` | Draw the site, and a close-up of each listed candidate, as SVG |

It exits with 1 for a mistake in the survey, 2 for a wrong option or a file that can't be read, and
3 if output was lost. Its time depends on crowding: 900 holes take a second in a 50 m square, ten in
a 30 m square, and most of a minute and 2 GB in a 20 m one. Tighter limits are quicker.

## What's proved
These hold for any holes and limits, whenever the search finishes.
- Every candidate meets the limits on walls and corners exactly, with no rounding.
- Any four holes that meet them, and don't mix periods, are ranked just once.
- No candidate has posts of two periods. Its posts are just the holes along its walls that are
  undated or of its period, each counted once.
- No candidate ranks below one with fewer posts, and those chosen for the list keep their ranks and
  their order.
- After any shift of the origin, the search is given the very same holes, so no ranking changes.
- Two candidates that are judged able to stand together share no post and mix no periods, and no
  point of the centimeter grid is inside both.

## What's only tested
Reading the survey and the options, measuring the holes from the first, which period undated corners
take, how ties are ranked, what `--distinct` and `--max-gap` skip, that a pair which could have
stood together is always said to, the report's words and the drawing. The search is also compared
with a plain one that tries every four holes. Overflow is checked at run time, and tested with the
largest numbers allowed.
