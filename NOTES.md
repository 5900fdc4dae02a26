# Notes

## Rules that must always hold
Where rounding or the check on quotes falls short of these, README.md says so under "Limitations".

1. A column that's built as printed, from trays of the printed efficiencies or else ideal ones, gives
   the purities that I asked for. The tray count is a whole number, rounded up and never down.
2. Each feed enters exactly one tray, real or ideal, and no other choice of feed trays would save one,
   however lean or cold a feed is.
3. A job is refused, and I'm told the azeotrope's composition, if a purity is at or beyond one, or if
   one parts a feed from the purities. A purity of 0 or 1 is refused before any feed is.
4. Reflux at or below the minimum gets no design, and the minimum is the real one, wherever on the
   curve the pinch is.
5. The fitted curve goes through my measurements, never falls, and has no bump or azeotrope that
   they don't show.
6. The reflux that's called cheapest costs no more a year than any other that was compared.
7. A warning or a hint never changes a design, a cost or the exit code.
8. At the same reflux, lowering an efficiency never saves a tray. At 1, the trays, feed trays and
   costs are exactly the ideal ones.
9. The column whose trays are printed never has more trays than my limit, and a limit never changes a
   figure in the cost table.
10. Blank rows never change the report, and a quote in another column never loses or changes a
    measurement without the file being refused.
11. No value that I give for an option is silently dropped.

## Other rules

### The curve's file
- The rows may be in any order, and a repeated row counts once. A curve whose y falls as x rises, or
  that gives one x two y's, is refused and not smoothed.
- The names x and y may be in either case, and each has to head just one column. The other columns may
  share a name and needn't be UTF-8, but a row that isn't blank needs a cell for each. A UTF-16 file
  is refused.
- A row whose cells are all blank is skipped, whatever its width, even above the header. So is a row
  of the right width whose x and y are both blank. Tabs are blank too. Skipped rows count in line
  numbers. A row with only one of x and y, or a stray quote, is refused.
- In a quoted cell, a lone CR counts as a line break too.

### Feeds and purities
- A feed's flow is from 1e-9 to 1e12, and its q from -10 to 10.
- Each feed has to lie strictly between the two purities, which are checked first. Of several feeds at
  fault, the first is named if no azeotrope parts any of them from the purities.
- A purity or a feed within 1e-12 of an azeotrope counts as at it.
- A job is refused if the fitted vapor, at a purity or a pinch, is within rounding of its liquid
  (2e-15 of it). That can happen at high purity on a curve that hugs the diagonal.
- The warning that a purity may be out of reach comes straight after that end's warning that the curve
  is a guess, also when no reflux has a design. A line that meets the diagonal within 1e-12 of the
  purity is at it, and one within 1e-12 of a pure liquid gets no warning.

### Reflux
- Reflux that's within a billionth of the minimum (times one plus the minimum) counts as the minimum,
  and a minimum of up to 1e-10 counts as 0.
- A pinch is named for the first feed whose q-line goes through it, to within rounding (about 1e-14 of
  the compositions there). If none does, it's a tangent pinch.
- With no `--reflux`, a minimum below 0.01 gets ratios from 0.02 to 2 in place of its multiples.
- A multiple of the minimum is rounded to four places before its column is designed, or to more if that
  would change it by over 0.1%, or its excess over the minimum by over 1%. One that gets no design for
  being too little is rounded down.
- When no design fits `--max-trays`, a choice with no design, as when its cost is too large to count,
  isn't a candidate for the shortest. The count has no commas, so it can be given back as the limit.

### Real trays
- With `--efficiency`, even at 1, the report gives the efficiency and speaks of real trays. Without it,
  the last line says to give the option. Two equal figures are the same as one.
- A real tray's step can be lost in rounding where an ideal one's isn't. That reflux gets no design.
- The `Ideal` column has a dash in a row with no design, even if ideal trays would have had one.

### Printed figures
- The minimum reflux is printed rounded down, so that the printed figure gets no design either. A
  reflux is printed with every digit that its column was designed for.
- The feeds and purities are printed with all the digits that were given, and the trays with as many
  places as the purities.
- Every efficiency is printed with two places, or with as many as either figure needs to be exact.
- A product's flow has enough places that rounding it moves neither purity by over a tenth of its last
  place, and takes no more than 1% of the vapor that any design has over the minimum.
- An azeotrope is printed to the nearest figure, with enough places to show which side of it a purity
  is on, and a feed that's refused for it. So a purity a hair short of one run's figure may be refused
  too, with a longer one.
