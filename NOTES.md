# Notes

## Rules that must always hold
1. A column that's built as printed, from trays of the printed efficiencies or else ideal ones, gives
   the purities that I asked for. The tray count is a whole number, rounded up and never down.
2. Each feed enters exactly one tray, real or ideal, and no other choice of feed trays would save one,
   however lean or cold a feed is.
3. A purity at or beyond an azeotrope is refused, and I'm told the azeotrope's composition.
4. Reflux at or below the minimum gets no design, and the minimum is the real one, wherever on the
   curve the pinch is.
5. The fitted curve goes through my measurements, never falls, and has no bump or azeotrope that
   they don't show.
6. The reflux that's called cheapest costs no more a year than any other that was compared.
7. A warning or a hint never changes a design, a cost or the exit code.
8. Blank rows never change the report.
9. When my feeds are refused and an azeotrope parts one from the purities, I'm told its composition.
   The exception is a purity of 0 or 1, which is refused first.
10. At the same reflux, lowering an efficiency never saves a tray. At 1, the trays, feed trays and
    costs are exactly the ideal ones.
11. The column whose trays are printed never has more trays than my limit.
12. A limit never changes a figure in the cost table.
13. A quote in another column never loses or changes a measurement without the file being refused.
14. No value that I give for an option is silently dropped.

## Other rules
- Stepping starts at the reboiler, so the bottoms are exactly as asked, and the spare part of a tray
  shows as a top vapor that's a little richer than asked.
- Reflux that's within a billionth of the minimum (times one plus the minimum) counts as the
  minimum, a minimum of up to 1e-10 counts as 0, and a purity or a feed within 1e-12 of an azeotrope
  counts as at it.
- A job is refused if the fitted vapor, at a purity or a pinch, is within rounding of its liquid
  (2e-15 of it). That can happen at high purity on a curve that hugs the diagonal.
- The warning that a purity may be out of reach comes straight after that end's warning that the curve
  is a guess, also when no reflux has a design. It takes two measured mixtures. A line that meets the
  diagonal within 1e-12 of the purity is at it, and one within 1e-12 of a pure liquid gets no warning.
- A reflux that needs over 100,000 trays gets no design. With `--efficiency`, those are real trays.
- Of the ways to place the feeds that need equally few trays, the one with the richest top vapor is taken.
- The minimum reflux, the default reflux choices, the warnings and the refusals of purities and feeds
  don't depend on the efficiency.
- With `--efficiency`, even at 1, the report gives the efficiency and speaks of real trays. Without it,
  the last line says to give the option. Two equal figures are the same as one.
- Every efficiency is printed with two places, or with as many as either figure needs to be exact.
- The `Ideal` column has a dash in a row with no design, even if ideal trays would have had one.
- A real tray's step can be lost in rounding where an ideal one's isn't. That reflux gets no design.
- Each feed has to lie strictly between the two purities, and neither purity may be 0 or 1. The
  purities are checked before the feeds.
- If an azeotrope lies strictly between a feed and the purities, the feed's refusal names it, or of
  several, the one nearest that feed. Of several feeds at fault, the first that has such an azeotrope
  is named, or else the first.
- A feed's flow is from 1e-9 to 1e12, and its q from -10 to 10.
- If several azeotropes lie between the purities, the one that's nearest the mixed feeds is named.
- The curve's rows may be in any order, and a repeated row counts once. A curve whose y falls as x
  rises, or that gives one x two y's, is refused and not smoothed.
- The names x and y may be in either case, and each has to head just one column. The other columns may
  share a name and needn't be UTF-8, but a row that isn't blank needs a cell for each. A UTF-16 file
  is refused.
- A row whose cells are all blank is skipped, whatever its width, even above the header. So is a row
  of the right width whose x and y are both blank. Tabs and no-break spaces are blank too. Skipped rows
  count in line numbers. A row with only one of x and y, or a stray quote, is refused.
- A row is refused if two of its lines each have a cell for every column, even when no one cell has
  both a line break and a comma.
- In a quoted cell, a lone CR counts as a line break too.
- A pinch is named for the first feed whose q-line goes through it, to within rounding (about 1e-14 of
  the compositions there). If none does, it's a tangent pinch.
- The minimum reflux is printed rounded down, so that the printed figure gets no design either.
- A reflux is printed with every digit that its column was designed for. A ratio is used as given. A
  multiple of the minimum is first rounded to four places, or to more if that would change it by over
  0.1%, or its excess over the minimum by over 1%. One that gets no design for being too little is
  rounded down. Choices that come to the same ratio share a row.
- The feeds and purities are printed with all the digits that were given, and the trays with as many
  places as the purities.
- A product's flow has enough places that rounding it moves neither purity by over a tenth of its last
  place, and takes no more than 1% of the vapor that any design has over the minimum.
- An azeotrope is printed to the nearest figure, with enough places to show which side of it a purity
  is on, and a feed that's refused for it. So a purity a hair short of one run's figure may be refused
  too, with a longer one.
- With no `--reflux`, a minimum below 0.01 gets ratios from 0.02 to 2 in place of its multiples.
- Each part of a cost is rounded to a whole unit. Of two equal totals, the lower reflux is cheapest.
- With `--max-trays`, the tray table is for the lowest total among the designs that fit, and of two
  equal totals, the lower reflux. Its row is marked `cheapest` if no design at all costs less, even if
  one that's too tall costs the same.
- The line about small totals comes under `cheapest that fits` too, and goes by that row's total.
- For the hint at a higher reflux, a design that's too tall counts among those priced.
- When no design fits, the fewest trays are those of the shortest design. A choice with no design, as
  when its cost is too large to count, is left out. The count has no commas, so it can be given back
  as the limit.
